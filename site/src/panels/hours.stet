// The chart of trips by hour. Each bar is a button that keeps that hour's trips.
import ../rules/clock { Hour }
import ../rules/tally
import ../state
import ../words
import ./axes { HourAxis, Scale, round_top }

pub view HourChart() {
  live reaching = tally.by_hour(state.trips, state.picks).map(it => it.trips)
  live entering = tally.by_entry_hour(state.trips, state.picks).map(it => it.trips)
  live top = round_top((@reaching + @entering).max() else 0)

  // The two counts only differ once there's a stretch to reach.
  live shows_entries = state.first_stretch is not none

  <section class="box hours" aria-label="Trips by hour">
    <header>
      <h2>
        if state.first_stretch is some(first) {
          "When they reach {first.title()}"
        } else {
          "When they enter"
        }
      </h2>
      if @shows_entries { <span class="key">"when they entered"</span> }
    </header>
    <div class="plot">
      <Scale top={@top}/>
      for hour in 0..24 {
        <HourBar
          hour={hour}
          count={@reaching[hour]}
          entered={if @shows_entries { @entering[hour] } else { none }}
          top={@top}
        />
      }
    </div>
    <HourAxis/>
  </section>
}

view HourBar(hour: Hour, count: Int, entered: Int?, top: Int) {
  is_picked = state.picks.hours.has(hour)
  label = "{words.hour_spans([hour])}: {words.trip_count(count)}"

  <button
    id="hour-{hour}"
    class="plain column"
    class.left-out={not is_picked and not state.picks.hours.is_empty()}
    aria-label={label}
    aria-pressed={is_picked}
    data-tip={label}
    on.click={state.toggle_hour(hour)}
  >
    <span class="bar" style.height="{100.0 * words.fraction(count, top)}%"></span>
    if entered is some(entries) and entries + count > 0 {
      <span class="entries" style.bottom="{100.0 * words.fraction(entries, top)}%"></span>
    }
  </button>
}
