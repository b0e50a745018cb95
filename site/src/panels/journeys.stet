// Who uses the picked stretches: a sentence, and the grid of where they come from and go to.
import ../rules/tally
import ../state
import ../words
import ./grid { JourneyGrid }

pub view Journeys() {
  <header><h2>"Where they enter and leave"</h2></header>
  if state.kept.trips == 0 {
    <p class="summary">"No trips are left. Remove a pick to get some back."</p>
  } else {
    <Summary/>
  }
  <JourneyGrid/>
  <p class="note">
    "Point at a cell to see its route. Click a cell, an hour or a class to keep only its trips."
  </p>
}

view Summary() {
  kept = state.kept
  meters = tally.distance(state.kept_by_stretch)
  (busiest, count) = tally.busiest_journeys(state.trips, state.picks)
  share = words.percent(count, kept.trips)

  <p class="summary">
    "The average trip is " <b>{words.kilometers(meters / kept.trips)}</b> " long. "
    if state.picks.journey is none {
      match busiest {
        [only] => {
          "The most common journey is " <b>{only.title()}</b> ", with {share} of the trips."
        }
        else => "{busiest.size} journeys tie for the most common, with {share} of the trips each."
      }
    }
  </p>
}
