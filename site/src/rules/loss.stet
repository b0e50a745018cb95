// The tolls that a closure loses. A driver who finds a stretch closed leaves the motorway at the
// junction where it begins, and only pays for the road before that.
import ./closure { Period }
import ./network { Stretch }
import ./trip { Trip }

pub fn of_trip(trip: Trip, closed: [Stretch], period: Period) -> Int {
  var lost = 0, has_left = false
  for leg in trip.legs {
    has_left = has_left or (closed.has(leg.stretch) and period.holds(leg.reached))
    if has_left { lost += leg.share }
  }

  lost
}
