// The dark card that holds the diagram, with the picks above it and its key below.
import ../state
import ./diagram { Diagram }
import ./picks { PickBar }
import ./replay { ReplayControls }
import ./subject

pub view MapCard() {
  is_of_closure = subject.shown != :kept_trips

  <section class="map" class.of-closure={is_of_closure} aria-label="Road diagram">
    <PickBar is_over_closure={is_of_closure}/>
    <Diagram/>
    <footer>
      <ReplayControls/>
      if state.kept.trips == 0 and not is_of_closure {
        <NoTrips/>
      } else if replay.time is none {
        <p class="legend">{legend()}</p>
      }
    </footer>
  </section>
}

fn legend() -> Str {
  match subject.shown {
    :kept_trips if state.topic == :tolls =>
      "Each arrow is that direction's share of these trips' tolls."
    :kept_trips => "Each arrow counts these trips in that direction. Traffic keeps right."
    :closure => "Arrows count the disturbed trips along their whole routes. Stripes are closed."
    :plan => "Arrows count the disturbed trips along their whole routes. Stripes are closed, by the jobs in blue."
  }
}

// Says why nothing is left, and offers a way back.
view NoTrips() {
  <div class="no-trips" role="status">
    if state.driving_order is none and state.picks.stretches.last() is some(latest) {
      <p>"No journey crosses all of these."</p>
      <button class="small" on.click={state.pick_only([latest])}>
        "Keep only {latest.title()}"
      </button>
    } else {
      <p>"No trip matches all that you've picked."</p>
      <button class="small" on.click={state.pick_only([])}>"Start again"</button>
    }
  </div>
}
