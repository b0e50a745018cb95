// The dark card that holds the diagram, with the picks above it and its key below.
import ../planner
import ../state
import ./diagram { Diagram }
import ./picks { PickBar }
import ./replay { ReplayControls }

pub view MapCard() {
  <section class="map" class.of-closure={planner.is_showing} aria-label="Road diagram">
    <PickBar/>
    <Diagram/>
    <footer>
      <ReplayControls/>
      if replay.time is none { <p class="legend">{legend()}</p> }
    </footer>
  </section>
}

fn legend() -> Str {
  if planner.is_showing { return "Arrows count the disturbed trips along their whole routes. Stripes are closed." }
  if state.topic == :tolls { return "Each arrow is that direction's share of these trips' tolls." }
  "Each arrow counts these trips in that direction. Traffic keeps right."
}
