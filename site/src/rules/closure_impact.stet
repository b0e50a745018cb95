// Whom one closure disturbs: the figures under the sign, and on the diagram.
import ./closure { Period, Shift, disturbed_count, finds_closed, forecast, is_disturbed }
import ./disturbed { Disturbed }
import ./loss { lost_to_closure }
import ./network { Stretch }
import ./trip { Ticket, Trip }

part proofs/closure_impact

// `meetings` has the trips that find each closed stretch closed, and `repeats` is how many of those
// meetings are of a trip that has been counted at another.
pub type ClosureImpact {
  pub readonly disturbed: Disturbed,
  pub readonly meetings: List<Int>,
  pub readonly repeats: Int,
}
  claim @meetings.sum() - @repeats == @disturbed.total.trips and @repeats >= 0

pub fn ClosureImpact.new(trips: [Trip], closed: [Stretch], period: Period) -> ClosureImpact {
  claim result.disturbed.is_of(trips.filter(trip => finds_closed(trip.ticket, closed, period)))
  claim result.meetings.size == closed.size
  claim every i, stretch in closed {
    result.meetings[i] == disturbed_count(trips, [stretch], period)
  }

  // Each closed stretch that a trip meets after its first is one repeat.
  claim result.repeats == trips.sum(trip => max(closures_met(trip.ticket, closed, period) - 1, 0))

  claim result.disturbed.lost == trips.sum(trip => lost_to_closure(trip, closed, period))

  disturbed_trips = trips.filter(trip => is_disturbed(trip, closed, period))
  proof losses_are_disturbed(trips, closed, period)
  disturbed = Disturbed(
    disturbed_trips,
    lost: disturbed_trips.sum(trip => loss.of_trip(trip, closed, period)),
  )

  meetings =
    closed.map(stretch => disturbed_trips.count(trip => is_disturbed(trip, [stretch], period)))
  proof meetings_are_disturbed(trips, closed, period)
  proof repeats_add_up(trips, closed, period)
  prove disturbed.total.trips == disturbed_count(trips, closed, period)
  prove meetings.sum() == closed.sum(stretch => disturbed_count(trips, [stretch], period))

  ClosureImpact { repeats: meetings.sum() - disturbed.total.trips, disturbed, meetings }
}

spec fn closures_met(ticket: Ticket, closed: [Stretch], period: Period) -> Int {
  closed.count(stretch => finds_closed(ticket, [stretch], period))
}

// The sign takes its count from the forecast, and the figures under it come from here.
pub proof fn agrees_with_sign(trips: [Trip], closed: [Stretch], period: Period, shift: Shift) {
  claim ClosureImpact(trips, closed, period).disturbed.total.trips
    == forecast(trips, closed, period.hours, shift).counts[period.slot]

  prove ClosureImpact(trips, closed, period).disturbed.total.trips
    == disturbed_count(trips, closed, period)
}
