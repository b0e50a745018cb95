// Keeps the closure that's on show as a job of the plan.
import icons { Icon }
import ../closure_state
import ../double_clicks
import ../plan_state
import ../rules/clock
import ../rules/job { Crew, Job, crew_count }
import ../state

type Outcome = added(number: Int) | refused(reason: Text)

var crew: Crew = 1

// This is none while no stretch is picked.
live job: Job? = if closure_state.closed.is_empty() {
  none
} else {
  Job {
    stretches: closure_state.closed,
    crew: @crew,
    hours: closure_state.works.hours,
    shift: closure_state.works.shift,
    pin: closure_state.tried,
  }
}

pub view AddToPlan() {
  var outcome: Outcome? = none

  task forget_outcome {
    restart on @job

    @outcome = none
  }

  fn add() {
    plan_state.add(@job else return) catch e {
      @outcome = :refused(e.reason)
      return
    }

    @outcome = :added(plan_state.jobs.size)
  }

  fn show_plan() {
    state.show(:plan)
    Window.focus("plan")
  }

  <div class="adding">
    <span id="crew">"Crew"</span>
    <div class="segmented" role="group" aria-labelledby="crew">
      for crew in 1..=crew_count {
        <button aria-label="Crew {crew}" aria-pressed={crew == @crew} on.click={@crew = crew}>
          "{crew}"
        </button>
      }
    </div>
    <button
      class="primary"
      on.click={
        double_clicks.ignore_rest()
        add()
      }
    >
      <Icon name={icons.plus}/>"Add to plan"
    </button>
  </div>
  <div class="adding-notes">
    // The chart can't try the best start, since it's there already.
    <label>
      <input
        id="pin"
        type="checkbox"
        checked={closure_state.tried is not none}
        on.change={closure_state.try_start(if checked { closure_state.period.slot } else { none })}
      />
      "Pin it at {clock.text(closure_state.period.start())}"
    </label>
    <p class="outcome" role="status">
      if @outcome is some(:added(number)) {
        "Added as job {number}. "
        <button class="link" on.click={show_plan()}>"See the plan"</button>
      } else if closure_state.tried is none {
        "Or the plan chooses its start."
      }
    </p>
  </div>
  if @outcome is some(:refused(reason)) {
    <p class="alert danger" role="alert">"That job wasn't added. {reason}"</p>
  }
}
