// The chart of how many trips a closure would disturb, for each time that it could start.
import ../closure_state
import ../rules/clock
import ../rules/closure { Period, Slot, slot_count }
import ../slider { Slider }
import ../words
import ./axes { HourAxis, Scale, round_top }

pub view StartChart() {
  live top = round_top(closure_state.forecast.counts.max() else 0)

  period = closure_state.period

  <section class="box starts" aria-label="Trips disturbed, by start">
    <header>
      <h2>"Trips disturbed by closing for {words.hour_count(period.hours)}, by when it starts"</h2>
      <span class="key">"Click or drag to try another start."</span>
    </header>
    <div class="plot">
      <ClosedBand period={period}/>
      <Scale top={@top}/>
      <div class="bars">
        for slot in 0..slot_count { <StartBar slot={slot} top={@top}/> }
      </div>

      // This lies unseen over the bars, and gives them the pointer, touch and keys of a slider.
      <Slider
        class="slider"
        aria-label="Start of the closure"
        aria-valuetext="{period.text()}, {words.trip_count(closure_state.forecast.counts[period.slot])} disturbed"
        min="0"
        max={slot_count - 1}
        position={period.slot}
        on.slide={closure_state.try_start(value)}
      />
    </div>
    <HourAxis/>
  </section>
}

view StartBar(slot: Slot, top: Int) {
  period = Period { slot, hours: closure_state.works.hours }

  <span
    id="start-{slot}"
    class="bar"
    class.outside={not closure_state.works.shift.allows(period)}
    class.best={period == closure_state.forecast.best}
    class.current={period == closure_state.period}
    style.height="{100.0 * words.fraction(closure_state.forecast.counts[slot], top)}%"
  ></span>
}

// A closure that runs past midnight goes on at the chart's left edge.
view ClosedBand(period: Period) {
  start = 100.0 * words.fraction(period.start(), clock.day)
  end = 100.0 * words.fraction(period.end(), clock.day)

  <span class="band" style.left="{start}%" style.width="{min(end, 100.0) - start}%"></span>
  if end > 100.0 {
    <span class="band" style.left="0%" style.width="{end - 100.0}%"></span>
  }
}
