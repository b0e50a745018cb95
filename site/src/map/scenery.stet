// What the stretches are drawn between: the land, and the junctions.
import ../rules/network { Junction }
import ./layout { Layout, name_offset }

// The shapes reach far beyond the diagram, since its box may be of any shape.
pub view Land(layout: Layout) {
  <g transform={layout.turn()} aria-hidden="true">
    <path
      class="sea"
      d="M -600 120 C -200 120 -20 180 30 280 S 20 400 70 450 S 190 450 240 510 S 290 680 420 900 H -600 Z"
    />
    <path
      class="river"
      d="M 700 -200 C 600 0 660 120 590 200 S 600 330 560 380 S 420 430 380 470 S 300 500 240 520"
    />
    <path
      class="town"
      d="M 450 250 C 490 215 560 235 600 240 S 700 270 680 325 S 600 385 540 390 S 410 330 450 250 Z"
    />
    for ring in 1..=5 {
      <path
        class="contour"
        transform="translate(935 95) scale({F64(ring) * 0.42})"
        d="M -90 -20 C -80 -70 -20 -80 30 -70 S 110 -30 95 20 S 60 90 10 65 S -100 40 -90 -20 Z"
      />
    }
  </g>
}

table landmark(junction: Junction) -> Str {
  :anchor_bay => "ferry port"
  :dunmere    => "city center"
  :greypass   => "border"
  :jetfield   => "airport"
  :larkspur   => "arena"
  :millrace   => "depots"
  else        => ""
}

pub view JunctionMark(junction: Junction, layout: Layout) {
  center = layout.point(junction)
  (x, y) = name_offset(layout, junction)

  <g class="junction" transform="translate({center.x} {center.y})">
    <circle r="14"/>
    <text class="letter">{junction.letter}</text>
    <text class="name" x={x} y={y}>{junction.title}</text>
    <text class="landmark" x={x} y={y} dy="1.25em">{landmark(junction)}</text>
  </g>
}
