// The tolls that a closure loses. A driver who finds a stretch closed leaves the motorway at the
// junction where it begins, and only pays for the road before that.
import ./closure { Period, finds_closed, is_closed_at }
import ./network { Stretch }
import ./trip { Ticket, Trip }

// The driver has found that leg of the route closed, or an earlier one.
pub spec fn has_left_by(ticket: Ticket, leg: Int, closed: [Stretch], period: Period) -> Bool {
  any i, stretch in ticket.way() {
    i <= leg and closed.has(stretch) and is_closed_at(period, ticket.time_after(i))
  }
}

// The shares on the trip's receipt for the legs that it no longer drives.
pub spec fn lost_to_closure(trip: Trip, closed: [Stretch], period: Period) -> Int {
  opaque

  range_list(0, trip.legs.size).sum(leg => if has_left_by(trip.ticket, leg, closed, period) {
    trip.legs[leg].share
  } else {
    0
  })
}

pub fn of_trip(trip: Trip, closed: [Stretch], period: Period) -> Int {
  claim result == lost_to_closure(trip, closed, period)

  // No trip loses more than it pays, and one that isn't disturbed loses nothing.
  claim 0 <= result <= trip.ticket.toll
  claim if not finds_closed(trip.ticket, closed, period) { result == 0 }

  // One that can't even get on loses it all.
  claim if closed.has(trip.ticket.way()[0]) and is_closed_at(period, trip.ticket.entered) {
    result == trip.ticket.toll
  }

  var lost = 0, has_left = false
  for i, leg in trip.legs {
    invariant has_left == has_left_by(trip.ticket, i - 1, closed, period)
    invariant lost
      == range_list(0, i).sum(done => if has_left_by(trip.ticket, done, closed, period) {
        trip.legs[done].share
      } else {
        0
      })

    invariant 0 <= lost <= trip.legs[..i].sum(it => it.share) and (has_left or lost == 0)
    invariant if has_left_by(trip.ticket, 0, closed, period) {
      lost == trip.legs[..i].sum(it => it.share)
    }

    has_left = has_left or (closed.has(leg.stretch) and period.holds(leg.reached))
    if has_left { lost += leg.share }
  }

  lost
}
