// The road diagram. Each stretch is a button, drawn as an arrow that's as wide as its figure.
import ../closure_state
import ../plan_state
import ../rules/network { Junction, Stretch, route }
import ../rules/tally { Tally }
import ../state
import ../words
import ./layout { Layout, Line }
import ./replay { Dots }
import ./scenery { JunctionMark, Land }
import ./subject

// An arrow starts and ends this far from a junction, and runs this far from the road's middle.
const inset = 21.0
const median = 2.0
const widest = 19.0

var chosen_layout = layout_for_window()

live traced = state.pointed.map(journey => route(journey.entry, journey.exit)) else []

live is_replaying = replay.time is not none

// In a replay, a stretch is closed for just its own hours.
live closed: List<Stretch> =
  replay.time.map(now => closed_at(replay.whole_seconds(now))) else ever_closed()

fn ever_closed() -> List<Stretch> {
  match subject.shown {
    :kept_trips => []
    :closure => closure_state.closed
    :plan => plan_state.jobs.flat_map(job => job.stretches)
  }
}

fn closed_at(time: Int) -> List<Stretch> {
  match subject.shown {
    :kept_trips => []
    :closure => if closure_state.period.holds(time) { closure_state.closed } else { [] }
    :plan => Stretch.all.filter(stretch => plan_state.best.job_closing(stretch, time) is not none)
  }
}

// The positions of the jobs that the stretch is marked with.
fn jobs_on(stretch: Stretch) -> List<Int> {
  if subject.shown != :plan { return [] }
  List
    .filled_by(plan_state.jobs.size, i => i)
    .filter(i => plan_state.jobs[i].stretches.has(stretch))
}

fn layout_for_window() -> Layout {
  if Window.size().0 < 640 { :tall } else { :wide }
}

task follow_window {
  loop {
    await Window.wait_for(["resize"])
    @chosen_layout = layout_for_window()
  }
}

fn tallies() -> List<Tally> {
  match subject.shown {
    :kept_trips => state.kept_by_stretch
    :closure => closure_state.impact.disturbed.by_stretch
    :plan => plan_state.impact.disturbed.by_stretch
  }
}

pub view Diagram() {
  live figures =
    tallies().map(tally => if state.topic == :tolls { tally.cents } else { tally.trips })
  live most = @figures.max() else 0

  <svg
    class="diagram layout-{@chosen_layout.name}"
    class.replaying={@is_replaying}
    viewBox={@chosen_layout.view_box()}
    role="group"
    aria-label="The motorway"
  >
    <pattern
      id="barrier"
      width="14"
      height="14"
      patternUnits="userSpaceOnUse"
      patternTransform="rotate(35)"
    >
      <rect width="14" height="14" fill="white"/>
      <rect width="7" height="14" fill="#f0392b"/>
    </pattern>
    <Land layout={@chosen_layout}/>
    for stretch in Stretch.all {
      <StretchButton stretch={stretch} figure={@figures[Int(stretch)]} most={@most}/>
    }
    if @is_replaying { <Dots layout={@chosen_layout}/> }
    for junction in Junction.all {
      <JunctionMark junction={junction} layout={@chosen_layout}/>
    }
  </svg>
}

view StretchButton(stretch: Stretch, figure: Int, most: Int) {
  line = @chosen_layout.line(stretch)
  length = line.length()
  width = if figure == 0 { 0.0 } else { max(widest * words.fraction(figure, most), 1.5) }
  jobs = jobs_on(stretch)
  marks_width = if jobs.is_empty() { 0.0 } else { mark_size(line, jobs.size) }
  label = @chosen_layout.figure_point(line, aside: median + max(width, marks_width))

  <g
    id="stretch-{stretch.name}"
    class="stretch"
    class.closed={@closed.has(stretch)}
    class.traced={@traced.has(stretch)}
    role="button"
    tabindex="0"
    aria-label={stretch.title()}
    aria-pressed={state.picks.stretches.has(stretch)}
    data-tip={describe(stretch)}
    on.click={state.toggle_stretch(stretch)}
    on.keydown.enter={state.toggle_stretch(stretch)}
    on.keydown.space.prevent={state.toggle_stretch(stretch)}
  >
    <g transform={line.transform()}>
      <path class="target" d={target(length)}/>
      if @is_replaying {
        <rect class="asphalt" y={median} width={length} height="18" rx="6"/>
      } else {
        if figure == 0 { <path class="asphalt" d={arrow(length, 4.0)}/> }
        <path class="flow" d={arrow(length, width)}/>
      }
    </g>
    <JobMarks line={line} jobs={jobs}/>
    if figure > 0 and not @is_replaying {
      text = if state.topic == :tolls { words.whole_euros(figure) } else { figure.with_commas() }
      <text class="figure" x={label.x} y={label.y} style.--length={text.char_count()}>{text}</text>
    }
  </g>
}

// The marks shrink if that's the only way to fit them along the stretch.
fn mark_size(line: Line, count: Int) -> F64 {
  min(if @chosen_layout == :wide { 21.0 } else { 28.0 }, (line.length() - 2.0 * inset) / F64(count))
}

view JobMarks(line: Line, jobs: [Int]) {
  for place, job in jobs key job {
    size = mark_size(line, jobs.size)
    along = (line.length() + size * F64(2 * place + 1 - jobs.size)) / 2.0
    center = line.at(along, aside: median + size / 2.0)

    <g class="job-mark" transform="translate({center.x} {center.y}) scale({size / 21.0})">
      <circle r="10"/>
      <text>"{job + 1}"</text>
    </g>
  }
}

// What takes a stretch's clicks. Roads meet at a right angle or wider, so mitered corners keep it
// off its neighbors.
fn target(length: F64) -> Text {
  (near, far) = (inset - 4.0, 40.0)
  "M {near} 0 V {near} L {far} {far} H {length - far} L {length - near} {near} V 0 Z"
}

// Half an arrow, with its barb on the outside of the road.
fn arrow(length: F64, width: F64) -> Text {
  tip = length - inset
  barb = min(2.0 * width, 5.0)
  neck = (tip - width - 2.0 * barb).to_fixed(1)
  "M {inset} {median} v {width.to_fixed(1)} H {neck} v {barb.to_fixed(1)} L {tip.to_fixed(1)} {median} Z"
}

fn describe(stretch: Stretch) -> Text {
  all = state.all_by_stretch[Int(stretch)]
  jobs = jobs_on(stretch).map(i => " · Job {i + 1}, {plan_state.best.period(i).text()}").join("")
  "{stretch.title()} · {words.kilometers(stretch.meters)} · {words.trip_count(all.trips)} a day in all{jobs}"
}
