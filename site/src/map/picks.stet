// The bar above the diagram, which lists what's been picked, or suggests something to pick.
import icons { Icon }
import ../rules/filter { Filter }
import ../rules/network { Stretch }
import ../state
import ../words

table Suggestion | title: Str           | stretches: List<Stretch> {
  city           | "Into the city"      | [:cd]
  freight        | "Port to the border" | [:ab, :fg]
  airport        | "The airport spur"   | [:hj]
}

pub view PickBar(is_over_closure: Bool) {
  <div class="pick-bar" class.over-closure={is_over_closure} tabindex="-1">
    if state.picks == Filter {} {
      <div class="chips"><Suggestions/></div>
    } else {
      <Chips/>
      <button class="plain clear" on.click={state.pick_only([])}>"Clear all"</button>
    }
  </div>
}

view Suggestions() {
  <strong>"Click a stretch, or several."</strong>
  <span class="hint">"Or try"</span>
  for suggestion in Suggestion.all {
    <button class="plain chip" on.click={state.pick_only(suggestion.stretches)}>
      {suggestion.title}
    </button>
  }
}

view Chips() {
  picks = state.picks

  if not picks.stretches.is_empty() {
    <div class="chips stretches">
      for stretch in state.picked_stretches {
        <Chip label={stretch.title()} is_stretch on.remove={state.toggle_stretch(stretch)}/>
      }
    </div>
  }
  if picks.journey is some(journey) {
    <Chip label={journey.title()} on.remove={state.toggle_journey(journey)}/>
  }
  for vehicle in picks.vehicles {
    <Chip label={vehicle.plural} on.remove={state.toggle_vehicle(vehicle)}/>
  }
  if not picks.hours.is_empty() {
    <Chip
      label="{hours_verb(picks.stretches.size)} {words.hour_spans(picks.hours)}"
      on.remove={state.clear_hours()}
    />
  }
}

table hours_verb(stretches: Int) -> Str {
  0    => "Entering"
  1    => "Reaching it"
  else => "Reaching the first"
}

view Chip(label: Str, is_stretch: Bool = false, on.remove) {
  <button
    class="plain chip picked"
    class.of-stretch={is_stretch}
    aria-label="Remove {label}"
    on.click={on.remove()}
  >
    {label} <Icon name={icons.x}/>
  </button>
}
