// The motorway: its junctions, its stretches, and the one route from any entry to any exit.

pub table Junction | title: Str   | letter: Str {
  anchor_bay       | "Anchor Bay" | "A"
  brindle          | "Brindle"    | "B"
  crowfoot         | "Crowfoot"   | "C"
  dunmere          | "Dunmere"    | "D"
  eastgate         | "Eastgate"   | "E"
  foxhollow        | "Foxhollow"  | "F"
  greypass         | "Greypass"   | "G"
  hawley           | "Hawley"     | "H"
  inkwell          | "Inkwell"    | "I"
  jetfield         | "Jetfield"   | "J"
  kilnside         | "Kilnside"   | "K"
  larkspur         | "Larkspur"   | "L"
  millrace         | "Millrace"   | "M"
}

type Meters = Int where 1 <= it <= 100_000

// A stretch is one side of the road between two junctions, so it has a direction.
pub table Stretch | from: Junction | to: Junction | meters: Meters {
  ab              | :anchor_bay    | :brindle     | 18_400
  ba              | :brindle       | :anchor_bay  | 18_400
  bc              | :brindle       | :crowfoot    | 22_700
  cb              | :crowfoot      | :brindle     | 22_700
  cd              | :crowfoot      | :dunmere     | 14_200
  dc              | :dunmere       | :crowfoot    | 14_200
  de              | :dunmere       | :eastgate    | 11_600
  ed              | :eastgate      | :dunmere     | 11_600
  ef              | :eastgate      | :foxhollow   | 26_300
  fe              | :foxhollow     | :eastgate    | 26_300
  fg              | :foxhollow     | :greypass    | 31_500
  gf              | :greypass      | :foxhollow   | 31_500
  ch              | :crowfoot      | :hawley      | 16_900
  hc              | :hawley        | :crowfoot    | 16_900
  hi              | :hawley        | :inkwell     | 24_100
  ih              | :inkwell       | :hawley      | 24_100
  hj              | :hawley        | :jetfield    | 12_800
  jh              | :jetfield      | :hawley      | 12_800
  ek              | :eastgate      | :kilnside    | 15_300
  ke              | :kilnside      | :eastgate    | 15_300
  kl              | :kilnside      | :larkspur    | 9_700
  lk              | :larkspur      | :kilnside    | 9_700
  km              | :kilnside      | :millrace    | 19_600
  mk              | :millrace      | :kilnside    | 19_600
}

pub fn Stretch.title(self) -> Text { "{@from.title} → {@to.title}" }

pub spec fn are_same_road(a: Stretch, b: Stretch) -> Bool {
  a == b or (a.from == b.to and a.to == b.from)
}

fn Stretch.other_side(self) -> Stretch {
  claim every other: Stretch {
    (other == result) == (other.from == @to and other.to == @from)
  }

  claim never panics

  Stretch.all.first_where(other => other.from == @to and other.to == @from)
    else panic("every road has two sides")
}

// Each of the stretches, and then the other side of its road, with none of them repeated.
pub fn with_other_sides(stretches: [Stretch]) -> List<Stretch> {
  claim every stretch: Stretch {
    result.has(stretch) == any given in stretches { are_same_road(given, stretch) }
  }

  claim result.all_distinct(stretch => stretch)

  var both = List<Stretch>()
  for stretch in stretches {
    if not both.has(stretch) { both.push(stretch) }
    if not both.has(stretch.other_side()) { both.push(stretch.other_side()) }
  }

  both
}

// The stretches that a vehicle drives along, in order.
pub fn route(entry: Junction, exit: Junction) -> List<Stretch> {
  claim result.is_empty() == (entry == exit)
  claim is_direct(result, entry, exit)
  claim result.all_distinct(stretch => stretch)
  claim never panics

  routes[Int(entry)][Int(exit)]
}

// Each stretch starts where the last one ended, from the entry to the exit, and no junction is
// passed twice.
spec fn is_direct(way: [Stretch], entry: Junction, exit: Junction) -> Bool {
  opaque

  passed = [entry] + way.map(stretch => stretch.to)
  passed == way.map(stretch => stretch.from) + [exit] and passed.all_distinct(junction => junction)
}

// There are only 169 routes, so the build finds them all, and the prover checks each one.
const routes: List<List<List<Stretch>>> = Junction.all.map(entry => {
  Junction.all.map(
    exit => way_onward(entry, exit, came_from: none) else panic("every junction can be reached")
  )
})

// The motorway branches but has no loops, so a search that never turns back always ends.
fn way_onward(at: Junction, exit: Junction, came_from: Junction?) -> List<Stretch>? {
  claim if result is some(way) { way.is_empty() == (at == exit) }

  if at == exit { return [] }
  for next in Stretch.all {
    if next.from != at or next.to == came_from { continue }
    if way_onward(next.to, exit, came_from: at) is some(rest) { return [next] + rest }
  }

  none
}
