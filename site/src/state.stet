// What the page has been asked, and the figures that follow from it.
import ./rules/filter { Filter, toggle }
import ./rules/network { Stretch }
import ./rules/tally
import ./rules/traffic
import ./rules/trip { Trip }

pub var trips: List<Trip> = traffic.tickets(seed: 1).map(ticket => Trip(ticket))
pub var picks = Filter {}

pub live kept = tally.total(@trips, @picks)
pub live all_by_stretch = tally.by_stretch(@trips, Filter {})
pub live kept_by_stretch = tally.by_stretch(@trips, @picks)

pub fn toggle_stretch(stretch: Stretch) { toggle(edit @picks.stretches, stretch) }

pub fn pick_only(stretches: List<Stretch>) { @picks = Filter { stretches } }
