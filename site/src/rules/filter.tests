import ./samples { five_trips }

fn kept(filter: Filter) -> List<Int> {
  trips = five_trips()
  List.filled_by(trips.size, i => i).filter(i => filter.keeps(trips[i]))
}

expect kept(Filter {}) == [0, 1, 2, 3, 4]
expect kept(Filter { stretches: [:cd] }) == [0, 1, 3]
expect kept(Filter { stretches: [:dc] }) == [2]
expect kept(Filter { stretches: [:de, :cd] }) == [0, 3]
expect kept(Filter { stretches: [:cd, :dc] }) == []
expect kept(Filter { stretches: [:cd], vehicles: [:car, :coach] }) == [1, 3]
expect kept(Filter { journey: Journey { entry: :dunmere, exit: :crowfoot } }) == [2]

test "hours go by the entry until a stretch is picked, and then by the first one that's reached" {
  expect kept(Filter { hours: [7] }) == [0, 1]
  expect kept(Filter { stretches: [:cd], hours: [7] }) == [1]
  expect kept(Filter { stretches: [:cd], hours: [0, 8] }) == [0, 3]
  expect kept(Filter { stretches: [:de, :ab], hours: [7] }) == [0]
}

expect in_driving_order([:de, :ab, :cd]) == some([:ab, :cd, :de])
expect in_driving_order([:hi, :hj]) is none

test "stretches have a driving order just when some route takes in them all" (
  a: Stretch,
  b: Stretch,
  c: Stretch,
) {
  picked = [a, b, c]
  is_drivable = Junction.all.any(entry => {
    Junction.all.any(exit => picked.all(stretch => route(entry, exit).has(stretch)))
  })

  expect (in_driving_order(picked) is not none) == is_drivable
}

fn subsets(way: [Stretch]) -> List<List<Stretch>> {
  first = way.first() else return [[]]
  rest = subsets(way[1..])
  rest + rest.map(others => [first] + others)
}

test "any of the stretches of any route are put in the order that it drives them" {
  for entry in Junction.all {
    for exit in Junction.all {
      for driven in subsets(route(entry, exit)) {
        expect in_driving_order(driven.reversed()) == driven
        expect in_driving_order(driven.sorted_by(stretch => Int(stretch))) == driven
      }
    }
  }
}

test "a second click takes back just what the first one picked" {
  var picked: List<Stretch> = [:ab]
  toggle(edit picked, :cd)
  toggle(edit picked, :de)
  expect picked == [:ab, :cd, :de]
  toggle(edit picked, :cd)
  expect picked == [:ab, :de]
}
