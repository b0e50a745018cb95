// The grid of trips by entry and exit. Each cell is a button that keeps that journey's trips.
import ../rules/filter { Journey }
import ../rules/network { Junction }
import ../rules/tally { Tally, grid_index }
import ../state
import ../words

pub view JourneyGrid() {
  live tallies = tally.by_journey(state.trips, state.picks)
  live most = @tallies.map(it => it.trips).max() else 0

  // The grid is one stop for the Tab key, and the arrow keys move within it.
  var cursor = Journey { entry: :anchor_bay, exit: :brindle }

  fn move_cursor(event: KeyEvent) {
    (down, across) = direction(event.key) else return
    event.prevent_default()
    @cursor = neighbor(@cursor, down, across) else return
    Window.focus(cell_id(@cursor))
  }

  <table class="grid" aria-label="Trips by entry and exit" on.keydown={move_cursor(event)}>
    <thead>
      <tr>
        <td class="corner">"Entry ↓ Exit →"</td>
        for exit in Junction.all {
          <th
            scope="col"
            aria-label={exit.title}
            data-tip={exit.title}
            class.pointed={state.pointed?.exit == exit}
          >
            {exit.letter}
          </th>
        }
      </tr>
    </thead>
    <tbody>
      for entry in Junction.all {
        <tr>
          <th scope="row" class.pointed={state.pointed?.entry == entry}>
            <span class="name">{entry.title}</span> <b>{entry.letter}</b>
          </th>
          for exit in Junction.all {
            journey = Journey { entry, exit }
            <td>
              if entry != exit {
                <Cell
                  journey={journey}
                  part={@tallies[grid_index(journey)]}
                  most={@most}
                  cursor={edit @cursor}
                />
              }
            </td>
          }
        </tr>
      }
    </tbody>
  </table>
}

view Cell(journey: Journey, part: Tally, most: Int, edit cursor: Journey) {
  // The square root keeps a small count from fading to nothing beside a large one.
  heat = words.fraction(part.trips, most).sqrt()
  count = words.short_count(part.trips)
  label = "{journey.title()}: {words.trip_count(part.trips)}, {words.euros(part.cents)}"

  <button
    id={cell_id(journey)}
    class="plain cell"
    class.hot={heat > 0.7}
    style.--heat={heat}
    tabindex={if journey == @cursor { 0 } else { -1 }}
    aria-label={label}
    aria-pressed={state.picks.journey == journey}
    data-tip={label}
    on.click={state.toggle_journey(journey)}
    on.focus={
      @cursor = journey
      state.point_at(journey)
    }
    on.blur={state.point_at(none)}
    on.pointerenter={state.point_at(journey)}
    on.pointerleave={state.point_at(none)}
  >
    if part.trips > 0 {
      <span class="digits" style.--length={count.size}>{count}</span>
    }
  </button>
}

fn cell_id(journey: Journey) -> HtmlName { "cell-{journey.entry.letter}-{journey.exit.letter}" }

table direction(key: Str) -> (Int, Int)? {
  "ArrowUp"    => (-1, 0)
  "ArrowDown"  => (1, 0)
  "ArrowLeft"  => (0, -1)
  "ArrowRight" => (0, 1)
  else         => none
}

// The next cell in a direction, stepping over the diagonal, where there's no journey.
fn neighbor(from: Journey, down: Int, across: Int) -> Journey? {
  entry = try Junction.all.get(Int(from.entry) + down)
  exit = try Junction.all.get(Int(from.exit) + across)
  next = Journey { entry, exit }
  if entry == exit { neighbor(next, down, across) } else { next }
}
