// Where things go on the diagram. It isn't to scale.
import ../rules/network { Junction, Stretch }

pub data Point { x: F64, y: F64 }

// On a phone, the diagram is turned on its side to make use of the screen's height.
pub type Layout = wide | tall

const short_side = 600.0

// Each junction's place in the wide layout.
table place(junction: Junction) -> (F64, F64) {
  :anchor_bay => (80.0, 400.0)
  :brindle    => (212.0, 345.0)
  :crowfoot   => (360.0, 325.0)
  :dunmere    => (510.0, 310.0)
  :eastgate   => (660.0, 295.0)
  :foxhollow  => (790.0, 225.0)
  :greypass   => (910.0, 135.0)
  :hawley     => (340.0, 175.0)
  :inkwell    => (205.0, 100.0)
  :jetfield   => (470.0, 85.0)
  :kilnside   => (715.0, 440.0)
  :larkspur   => (590.0, 525.0)
  :millrace   => (865.0, 490.0)
}

pub fn Layout.view_box(self) -> Text {
  if self == :wide { "10 50 980 510" } else { "10 30 570 960" }
}

pub fn Layout.point(self, junction: Junction) -> Point {
  (x, y) = place(junction)
  if self == :wide { Point { x, y } } else { Point { x: short_side - y, y: x } }
}

// The transform that does for a whole drawing what `point` does for a junction.
pub fn Layout.turn(self) -> Text {
  if self == :wide { "rotate(0)" } else { "translate({short_side} 0) rotate(90)" }
}

// Where the junction's name goes, from its center, to keep clear of the roads.
pub table name_offset(layout: Layout, junction: Junction) -> (F64, F64) {
  :wide | :anchor_bay                         => (-8.0, 46.0)
  :wide | :brindle or :crowfoot               => (6.0, 48.0)
  :wide | :dunmere                            => (4.0, 48.0)
  :wide | :eastgate                           => (-20.0, -36.0)
  :wide | :foxhollow                          => (46.0, 42.0)
  :wide | :hawley                             => (66.0, 18.0)
  :wide | :kilnside                           => (48.0, -30.0)
  :wide | :larkspur                           => (-62.0, 2.0)
  :wide | :millrace                           => (60.0, 4.0)
  :wide | :inkwell                            => (-54.0, 0.0)
  :wide | :jetfield                           => (58.0, -4.0)
  :wide | :greypass                           => (4.0, -46.0)
  :tall | :anchor_bay                         => (96.0, -14.0)
  :tall | :brindle or :crowfoot or :dunmere   => (-84.0, 10.0)
  :tall | :eastgate                           => (86.0, -4.0)
  :tall | :foxhollow                          => (96.0, -14.0)
  :tall | :hawley                             => (74.0, 4.0)
  :tall | :kilnside                           => (-80.0, 20.0)
  :tall | :larkspur                           => (4.0, -56.0)
  :tall | :inkwell                            => (14.0, -32.0)
  :tall | :jetfield or :millrace or :greypass => (8.0, 46.0)
}

// A stretch as a straight line on the diagram.
pub data Line { from: Point, to: Point }

pub fn Layout.line(self, stretch: Stretch) -> Line {
  Line { from: @point(stretch.from), to: @point(stretch.to) }
}

pub fn Line.length(self) -> F64 { (@to.x - @from.x).hypot(@to.y - @from.y) }

// The point that's `along` the line, and then `aside` to the driver's right.
pub fn Line.at(self, along: F64, aside: F64) -> Point {
  (dx, dy) = ((@to.x - @from.x) / @length(), (@to.y - @from.y) / @length())
  Point { x: @from.x + dx * along - dy * aside, y: @from.y + dy * along + dx * aside }
}

// A figure goes halfway along, and is wider than it's tall, so a steep line needs it further away.
pub fn Layout.figure_point(self, line: Line, aside: F64) -> Point {
  steepness = (line.to.y - line.from.y).abs() / line.length()
  text_scale = if self == :wide { 1.0 } else { 1.35 }
  line.at(line.length() / 2.0, aside + (13.0 + 17.0 * steepness) * text_scale)
}

// Makes the line the x axis, with the driver's right below it.
pub fn Line.transform(self) -> Text {
  degrees = (@to.y - @from.y).atan2(@to.x - @from.x).to_degrees()
  "translate({@from.x} {@from.y}) rotate({degrees.to_fixed(2)})"
}

test "traffic keeps to the right, whichever way the diagram is turned" {
  // The screen's y runs downward, so an eastbound driver's right is below the line.
  eastbound = Layout.wide.line(:cd)
  expect eastbound.at(0.0, 10.0).y > eastbound.from.y
  southbound = Layout.tall.line(:cd)
  expect southbound.to.y > southbound.from.y and southbound.at(0.0, 10.0).x < southbound.from.x
}
