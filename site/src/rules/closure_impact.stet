// Whom one closure disturbs: the figures under the sign, and on the diagram.
import ./closure { Period, Shift, disturbed_count, finds_closed, is_disturbed, forecast }
import ./filter { Filter }
import ./loss { lost_to_closure }
import ./network { Stretch }
import ./tally { Tally }
import ./trip { Ticket, Trip, Vehicle }

part proofs/closure_impact

// `meetings` has the trips that find each closed stretch closed, and `repeats` is how many of those
// meetings are of a trip that has been counted at another. `lost` is the part of the tolls
// that the closure loses, in cents.
pub type ClosureImpact {
  pub readonly total: Tally,
  pub readonly by_vehicle: List<Tally>,
  pub readonly by_stretch: List<Tally>,
  pub readonly meetings: List<Int>,
  pub readonly repeats: Int,
  pub readonly lost: Int,
}
  // However the trips are broken down, they add up to the same total.
  claim @by_vehicle.sum(part => part.trips) == @total.trips
  claim @by_vehicle.sum(part => part.cents) == @total.cents
  claim @by_stretch.sum(part => part.cents) == @total.cents
  claim @meetings.sum() - @repeats == @total.trips and @repeats >= 0
  // No more is lost than the disturbed trips pay.
  claim 0 <= @lost <= @total.cents

pub fn ClosureImpact.new(trips: [Trip], closed: [Stretch], period: Period) -> ClosureImpact {
  claim result.total.is_of(trips, trip => finds_closed(trip.ticket, closed, period))
  claim result.by_vehicle.size == Vehicle.all.size and result.by_stretch.size == Stretch.all.size
  claim every vehicle: Vehicle {
    result.by_vehicle[Int(vehicle)].is_of(
      trips,
      trip => finds_closed(trip.ticket, closed, period) and trip.ticket.vehicle == vehicle,
    )
  }

  claim every stretch: Stretch {
    result.by_stretch[Int(stretch)].trips == trips.count(
      trip => finds_closed(trip.ticket, closed, period) and trip.ticket.way().has(stretch)
    )
  }

  claim result.meetings.size == closed.size
  claim every i, stretch in closed {
    result.meetings[i] == disturbed_count(trips, [stretch], period)
  }

  // Each closed stretch that a trip meets after its first is one repeat.
  claim result.repeats == trips.sum(trip => max(closures_met(trip.ticket, closed, period) - 1, 0))

  claim result.lost == trips.sum(trip => lost_to_closure(trip, closed, period))

  disturbed = trips.filter(trip => is_disturbed(trip, closed, period))
  total = tally.total(disturbed, Filter {})
  by_vehicle = tally.by_vehicle(disturbed, Filter {})
  meetings = closed.map(stretch => disturbed.count(trip => is_disturbed(trip, [stretch], period)))

  proof classes_of_the_day(by_vehicle, trips, closed, period)
  proof meetings_are_disturbed(trips, closed, period)
  proof repeats_add_up(trips, closed, period)
  proof losses_are_disturbed(trips, closed, period)

  ClosureImpact {
    total,
    by_vehicle,
    by_stretch: tally.by_stretch(disturbed, Filter {}),
    repeats: meetings.sum() - total.trips,
    meetings,
    lost: disturbed.sum(trip => loss.of_trip(trip, closed, period)),
  }
}

spec fn closures_met(ticket: Ticket, closed: [Stretch], period: Period) -> Int {
  closed.count(stretch => finds_closed(ticket, [stretch], period))
}

// The sign takes its count from the forecast, and the figures under it come from here.
pub proof fn agrees_with_sign(trips: [Trip], closed: [Stretch], period: Period, shift: Shift) {
  claim ClosureImpact(trips, closed, period).total.trips
    == forecast(trips, closed, period.hours, shift).disturbed[period.slot]
}
