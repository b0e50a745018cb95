import ./samples { five_trips }

const through_dunmere = Filter { stretches: [:cd] }

// The position, trips and cents of each tally that isn't empty.
fn filled(tallies: [Tally]) -> List<(Int, Int, Int)> {
  List
    .filled_by(tallies.size, i => (i, tallies[i].trips, tallies[i].cents))
    .filter(row => row.1 > 0)
}

test "the kept trips' tolls go to every stretch that they drove" {
  expect total(five_trips(), through_dunmere) == Tally { trips: 3, cents: 669 + 142 + 555 }
  rows = filled(by_stretch(five_trips(), through_dunmere))
  expect rows.map(row => "{Stretch.all[row.0].name} {row.1} {row.2}")
    == ["ab 1 184", "bc 1 227", "cd 3 426", "de 2 232", "hc 1 169", "jh 1 128"]
}

test "a trip is counted in the hour that it reaches the stretch" {
  expect filled(by_hour(five_trips(), through_dunmere)) == [(0, 1, 555), (7, 1, 142), (8, 1, 669)]
  expect filled(by_entry_hour(five_trips(), through_dunmere)) == [(7, 2, 811), (23, 1, 555)]
}

test "a chart follows every part of the filter but its own" {
  cars_at_seven = Filter { stretches: [:cd], vehicles: [:car], hours: [7] }
  expect filled(by_vehicle(five_trips(), Filter { ..cars_at_seven, hours: [7, 8] }))
    == [(0, 1, 142), (2, 1, 669)]
  expect filled(by_hour(five_trips(), Filter { ..cars_at_seven, vehicles: [:car, :coach] }))
    == [(0, 1, 555), (7, 1, 142)]

  journey = Journey { entry: :anchor_bay, exit: :eastgate }
  expect filled(by_journey(five_trips(), Filter { ..cars_at_seven, journey }))
    == [(grid_index(Journey { entry: :crowfoot, exit: :dunmere }), 1, 142)]
}
