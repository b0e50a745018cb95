// What the page has been asked, and the figures that follow from it.
import ./rules/clock { Hour }
import ./rules/filter { Filter, Journey, in_driving_order, toggle }
import ./rules/network { Stretch }
import ./rules/tally
import ./rules/traffic
import ./rules/trip { Ticket, Trip, Vehicle }

pub table Topic | question: Str {
  journeys      | "Who uses it?"
  tolls         | "What do they pay?"
  closure       | "When to close it?"
  plan          | "The plan"
}

pub var topic = Topic.journeys
pub var trips = made_up_trips()
pub var is_made_up = true
pub var picks = Filter {}

// The journey whose cell in the grid has the pointer or the focus.
pub var pointed: Journey? = none

// This is none if no journey could cross all the picked stretches.
pub live driving_order = in_driving_order(@picks.stretches)
pub live picked_stretches = @driving_order else @picks.stretches
pub live first_stretch: Stretch? = @picked_stretches.first()

pub live kept = tally.total(@trips, @picks)
pub live all_by_stretch = tally.by_stretch(@trips, Filter {})
pub live kept_by_stretch = tally.by_stretch(@trips, @picks)

pub fn show(topic: Topic) {
  @topic = topic
  @pointed = none
}

pub fn toggle_stretch(stretch: Stretch) { toggle(edit @picks.stretches, stretch) }

pub fn toggle_vehicle(vehicle: Vehicle) { toggle(edit @picks.vehicles, vehicle) }

pub fn toggle_hour(hour: Hour) { toggle(edit @picks.hours, hour) }

pub fn toggle_journey(journey: Journey) {
  @picks.journey = if @picks.journey == journey { none } else { journey }
}

pub fn point_at(journey: Journey?) { @pointed = journey }

pub fn clear_hours() { @picks.hours = [] }

pub fn set_picks(picks: Filter) { @picks = picks }

pub fn pick_only(stretches: List<Stretch>) { @picks = Filter { stretches } }

fn made_up_trips() -> List<Trip> { traffic.tickets(seed: 1).map(ticket => Trip(ticket)) }

pub fn use_made_up_trips() {
  @trips = made_up_trips()
  @is_made_up = true
}

pub fn use_own_trips(tickets: [Ticket]) {
  @trips = tickets.map(ticket => Trip(ticket))
  @is_made_up = false
}
