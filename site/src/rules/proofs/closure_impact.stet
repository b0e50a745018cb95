// The lemmas behind the claims of ../closure_impact.stet.
part of closure_impact

// A trip is disturbed just when it meets at least one of the closed stretches.
proof fn one_is_enough(ticket: Ticket, closed: [Stretch], period: Period) {
  claim finds_closed(ticket, closed, period)
    == any stretch in closed { finds_closed(ticket, [stretch], period) }
}

// So it's enough to look for each stretch's meetings among the disturbed trips.
proof fn meetings_are_disturbed(trips: [Trip], closed: [Stretch], period: Period) {
  spec disturbed = trips.filter(trip => is_disturbed(trip, closed, period))
  claim every stretch in closed {
    disturbed.count(trip => is_disturbed(trip, [stretch], period))
      == disturbed_count(trips, [stretch], period)
  }

  prove every trip in trips {
    every stretch in closed {
      if finds_closed(trip.ticket, [stretch], period) { finds_closed(trip.ticket, closed, period) }
    }
  }
}

// The meetings come to the same, whether they're counted by stretch or by trip.
proof fn repeats_add_up(trips: [Trip], closed: [Stretch], period: Period) {
  claim closed.sum(stretch => disturbed_count(trips, [stretch], period))
      - disturbed_count(trips, closed, period)
    == trips.sum(trip => max(closures_met(trip.ticket, closed, period) - 1, 0))

  sum_by_rows_or_columns(
    trips,
    closed,
    (trip, stretch) => Int(finds_closed(trip.ticket, [stretch], period)),
    trip => closures_met(trip.ticket, closed, period),
    stretch => disturbed_count(trips, [stretch], period),
  )
  prove every trip in trips {
    finds_closed(trip.ticket, closed, period) == (closures_met(trip.ticket, closed, period) > 0)
  } by {
    one_is_enough(trip.ticket, closed, period)
  }
}

// Only the disturbed trips lose anything, and none loses more than its toll.
proof fn losses_are_disturbed(trips: [Trip], closed: [Stretch], period: Period) {
  spec disturbed = trips.filter(trip => is_disturbed(trip, closed, period))
  spec lost = disturbed.sum(trip => loss.of_trip(trip, closed, period))
  claim lost == trips.sum(trip => lost_to_closure(trip, closed, period))
  claim 0 <= lost <= disturbed.sum(trip => trip.ticket.toll)
}
