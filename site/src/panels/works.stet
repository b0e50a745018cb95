// When to close the picked stretches: the answer, the choices behind it, and whom it disturbs.
import ../closure_state { Works }
import ../rules/closure { Period, Shift, most_hours }
import ../rules/filter { Filter }
import ../slider { Slider }
import ../state
import ../words
import ./adding { AddToPlan }
import ./sign { RoadSign }
import ./who { WhoIsDisturbed }

pub view WorksPanel() {
  <header><h2>"When to close it"</h2></header>
  if closure_state.closed.is_empty() {
    <RoadSign headline="Road open" detail="Click the stretches that need repairs" is_idle/>
    <Choices/>
  } else {
    <Sign/>
    if state.picks != Filter { stretches: state.picks.stretches } {
      <p class="other-picks">
        "Class, hour and journey picks don't narrow the closure, which counts every trip. "
        "They only narrow the other two answers."
      </p>
    }
    <Choices/>
    <AddToPlan/>
    <WhoIsDisturbed disturbed={closure_state.impact.disturbed}/>
    if closure_state.closed.size > 1 { <Meetings/> }
    <EntryTimesWarning/>
    <p class="note">
      "A trip is disturbed if it would reach any closed stretch in these hours. "
      "It leaves the motorway there, and the tolls for the rest of its route are lost."
    </p>
  }
}

fn count_for(period: Period) -> Int { closure_state.forecast.counts[period.slot] }

view Sign() {
  best = closure_state.forecast.best
  count = count_for(closure_state.period)

  <RoadSign
    headline="Closed {closure_state.period.text()}"
    detail="{words.trip_count(count)} disturbed"
  />
  <p class="verdict">
    if closure_state.period == best {
      "The quietest {words.hour_count(best.hours)}{closure_state.works.shift.phrase}, to the quarter hour."
    } else {
      if not closure_state.works.shift.allows(closure_state.period) { "That's outside the shift. " }
      "The best is {best.text()}, with {words.trip_count(count_for(best))}. "
      <button class="link" on.click={closure_state.try_start(none)}>"Use the best"</button>
    }
  </p>
}

view Choices() {
  works = closure_state.works

  <div class="choices">
    <label for="hours">"The work takes"</label>
    <div class="length">
      <Slider
        class="slider"
        id="hours"
        min="1"
        max={most_hours}
        position={works.hours}
        on.slide={closure_state.set_works(Works { ..works, hours: value })}
      />
      <b>{words.hour_count(works.hours)}</b>
    </div>
    <span id="shift">"The crew works"</span>
    <div class="segmented" role="group" aria-labelledby="shift">
      for shift in Shift.all {
        <button
          aria-pressed={shift == works.shift}
          on.click={closure_state.set_works(Works { ..works, shift })}
        >
          {shift.title}
        </button>
      }
    </div>
    <label for="both-sides">"Close both directions"</label>
    <input
      id="both-sides"
      type="checkbox"
      role="switch"
      checked={works.closes_both_sides}
      on.change={closure_state.set_works(Works { ..works, closes_both_sides: checked })}
    />
  </div>
}

// Shows why the stretches' own counts add up to more than the number of trips that are disturbed.
view Meetings() {
  impact = closure_state.impact

  <h3 class="subhead">"Each trip counts once"</h3>
  <dl class="meetings">
    for i, stretch in closure_state.closed key stretch {
      <dt>"Trips that find {stretch.title()} closed"</dt>
      <dd>{impact.meetings[i].with_commas()}</dd>
    }
    <dt>"Already counted at another closed stretch"</dt>
    <dd>"−{impact.repeats.with_commas()}"</dd>
    <dt class="sum">"Trips disturbed"</dt>
    <dd class="sum">{impact.disturbed.total.trips.with_commas()}</dd>
  </dl>
}

view EntryTimesWarning() {
  live hasty = closure.best_by_entry_times(
    state.trips, closure_state.closed, closure_state.works.hours, closure_state.works.shift,
  )

  extra = count_for(@hasty) - count_for(closure_state.forecast.best)

  if extra > 0 {
    <p class="hasty">
      "Travel time matters here. Going by when trips enter, you'd close it "
      <button class="link" on.click={closure_state.try_start(@hasty.slot)}>{@hasty.text()}</button>
      " and disturb {extra.with_commas()} more than the best hours do."
    </p>
  }
}
