// What the page has been asked, and the figures that follow from it.
import ./rules/filter { Filter, toggle }
import ./rules/network { Stretch }
import ./rules/tally
import ./rules/traffic
import ./rules/trip { Ticket, Trip }

pub var trips = made_up_trips()
pub var is_made_up = true
pub var picks = Filter {}

pub live kept = tally.total(@trips, @picks)
pub live all_by_stretch = tally.by_stretch(@trips, Filter {})
pub live kept_by_stretch = tally.by_stretch(@trips, @picks)

pub fn toggle_stretch(stretch: Stretch) { toggle(edit @picks.stretches, stretch) }

pub fn pick_only(stretches: List<Stretch>) { @picks = Filter { stretches } }

fn made_up_trips() -> List<Trip> { traffic.tickets(seed: 1).map(ticket => Trip(ticket)) }

pub fn use_made_up_trips() {
  @trips = made_up_trips()
  @is_made_up = true
}

pub fn use_own_trips(tickets: [Ticket]) {
  @trips = tickets.map(ticket => Trip(ticket))
  @is_made_up = false
}
