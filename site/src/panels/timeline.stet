// The plan's jobs in time, with a row for each crew.
import ../plan_state
import ../rules/clock { hour }
import ../rules/closure { Shift }
import ../rules/job { Crew, crew_count }
import ../words

// Its hours go on from 24 after midnight, as the plan's spans do. Every `step`th has a label.
data Axis { from: Int, hours: Int, step: Int }

// It takes in all the jobs, and the whole night if they're all at night.
live axis = axis_for(plan_state.first_start, plan_state.spans.map(span => span.1).max() else 0)

fn axis_for(first_start: Int, last_end: Int) -> Axis {
  from = min(first_start / hour, Shift.night.from)
  hours = max(last_end.ceil_div(hour) - from, Shift.night.hours)
  step = if hours <= 10 { 2 } else if hours <= 20 { 4 } else { 6 }
  Axis { from, hours: hours.ceil_div(step) * step, step }
}

fn percent(seconds: Int) -> F64 { 100.0 * words.fraction(seconds, @axis.hours * hour) }

pub view Timeline() {
  <section class="box timeline" aria-label="Timeline">
    <header>
      <h2>"Each crew's hours"</h2><span class="key">"A job with a yellow edge is pinned."</span>
    </header>
    <div class="crews" style.--step="{percent(@axis.step * hour)}%">
      for crew in 1..=crew_count { <CrewRow crew={crew}/> }
      <div class="times" aria-hidden="true">
        for i in 0..=@axis.hours / @axis.step {
          <span>{clock.text((@axis.from + i * @axis.step) * hour)}</span>
        }
      </div>
    </div>
  </section>
}

view CrewRow(crew: Crew) {
  <span class="crew" aria-hidden="true">"Crew {crew}"</span>
  <div id="crew-{crew}" class="lane" role="group" aria-label="Crew {crew}'s jobs">
    for i, job in plan_state.jobs key i {
      if job.crew != crew { continue }
      (start, end) = plan_state.spans[i]
      text = "Job {i + 1}, {plan_state.best.period(i).text()}, {if job.pin is none { "free" } else { "pinned" }}"

      <span
        id="hours-of-job-{i + 1}"
        class="stint"
        class.pinned={job.pin is not none}
        role="img"
        aria-label={text}
        data-tip={text}
        style.left="{percent(start - @axis.from * hour)}%"
        style.width="{percent(end - start)}%"
      >
        <b>"{i + 1}"</b><small>{plan_state.best.period(i).text()}</small>
      </span>
    }
  </div>
}
