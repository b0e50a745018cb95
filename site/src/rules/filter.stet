// Which trips the page is asked about.
import ./clock { Hour, is_in_hour }
import ./network { Junction, Stretch, route }
import ./trip { Ticket, Trip, Vehicle }

pub data Journey { entry: Junction, exit: Junction }

pub fn Journey.title(self) -> Text { "{@entry.title} to {@exit.title}" }

// A trip has to cross all the stretches, but only needs one of the vehicles and one of the hours.
// An empty list keeps everything.
pub data Filter {
  stretches: List<Stretch> = [],
  journey: Journey? = none,
  vehicles: List<Vehicle> = [],
  hours: List<Hour> = [],
}

// What the picks ask for, going only by the ticket.
pub spec fn Filter.asks_for(self, ticket: Ticket) -> Bool {
  opaque

  crosses_all = every stretch in @stretches { ticket.way().has(stretch) }
  is_journey = match @journey {
    some(journey) => journey.entry == ticket.entry and journey.exit == ticket.exit
    none => true
  }

  is_class = @vehicles.is_empty() or any vehicle in @vehicles { vehicle == ticket.vehicle }
  is_hour = @hours.is_empty()
    or any hour in @hours { is_in_hour(arrival(ticket, @stretches), hour) }
  crosses_all and is_journey and is_class and is_hour
}

// When the vehicle reaches the first of the stretches, or enters if it reaches none.
pub spec fn arrival(ticket: Ticket, stretches: [Stretch]) -> Int {
  first = ticket.way().find_where(stretch => stretches.has(stretch)) else return ticket.entered
  ticket.time_after(first)
}

pub fn Filter.keeps(self, trip: Trip) -> Bool {
  claim result == @asks_for(trip.ticket)

  ticket = trip.ticket
  @stretches.all(stretch => trip.crosses(stretch))
    and (@journey is none or @journey == Journey { entry: ticket.entry, exit: ticket.exit })
    and (@vehicles.is_empty() or @vehicles.has(ticket.vehicle))
    and (@hours.is_empty() or @hours.has(@hour_of(trip)))
}

// The hour in which the trip reaches the first of the picked stretches, or enters if there's none.
pub fn Filter.hour_of(self, trip: Trip) -> Hour {
  claim is_in_hour(arrival(trip.ticket, @stretches), result)

  first = trip.legs.first_where(leg => @stretches.has(leg.stretch))
  clock.hour_of(first?.reached else trip.ticket.entered)
}

// The picked stretches in the order that they're driven, or none if no route takes in them all.
pub fn in_driving_order(picked: [Stretch]) -> List<Stretch>? {
  // Putting them in order neither drops a stretch nor adds one.
  claim if result is some(ordered) {
    every stretch: Stretch { ordered.has(stretch) == picked.has(stretch) }
      and ordered.all_distinct(stretch => stretch)
  }

  if picked.is_empty() { return [] }
  for first in picked {
    for last in picked {
      way = route(first.from, last.to)
      if picked.all(stretch => way.has(stretch)) {
        return way.filter(stretch => picked.has(stretch))
      }
    }
  }

  none
}

// Takes the item out if it's there, and otherwise puts it in.
pub fn toggle<T: Equal + Copy + Owned>(edit items: List<T>, item: T) {
  claim every other: T {
    items.has(other) == ((old items).has(other) != (other == item))
  }

  claim if (old items).all_distinct(it => it) { items.all_distinct(it => it) }

  if items.has(item) { items.retain(other => other != item) } else { items.push(item) }
}
