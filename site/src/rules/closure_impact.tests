import ./samples { five_trips }
import ./tally { Tally }

// From 08:00 to 13:00.
const morning = Period { slot: 32, hours: 5 }

test "a truck that meets three closed stretches is one trip, one toll and two repeats" {
  // From 07:45, the truck meets bc, cd and de. One car meets just cd, and another just de.
  found = ClosureImpact(five_trips(), [:bc, :cd, :de], Period { slot: 31, hours: 5 })
  expect found.meetings == [1, 2, 2] and found.repeats == 2
  expect found.disturbed.total == Tally { trips: 3, cents: 669 + 142 + 379 }
  expect found.disturbed.by_vehicle.map(part => part.trips) == [2, 0, 1, 0, 0]

  // Only the truck has driven a stretch before it leaves.
  expect found.disturbed.lost == (669 - 184) + 142 + 379
}

test "a closed stretch that a trip passed before it closed isn't a meeting, but is on its route" {
  // The truck is past the start of bc by 08:00.
  found = ClosureImpact(five_trips(), [:bc, :cd], morning)
  expect found.meetings == [0, 1] and found.repeats == 0
  expect Stretch.all.filter(stretch => found.disturbed.by_stretch[Int(stretch)].trips == 1)
    == [:ab, :bc, :cd, :de]
}

test "with nothing closed, or no trips, nobody is disturbed" {
  expect ClosureImpact(five_trips(), [], morning).disturbed.total == Tally {}
  expect ClosureImpact([], [:cd, :dc], morning).meetings == [0, 0]
}
