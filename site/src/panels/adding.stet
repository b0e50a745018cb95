// Keeps the closure that's on show as a job of the plan.
import icons { Icon }
import ../plan
import ../planner
import ../rules/clock
import ../rules/job { Crew, Job, crew_count }
import ../state

type Outcome = added(number: Int) | refused(reason: Text)

var crew: Crew = 1

// This is none while no stretch is picked.
live job: Job? = if planner.closed.is_empty() {
  none
} else {
  Job {
    stretches: planner.closed,
    crew: @crew,
    hours: planner.works.hours,
    shift: planner.works.shift,
    pin: planner.tried,
  }
}

pub view AddToPlan() {
  var outcome: Outcome? = none

  task forget_outcome {
    restart on @job

    @outcome = none
  }

  fn add() {
    plan.add(@job else return) catch e {
      @outcome = :refused(e.reason)
      return
    }

    @outcome = :added(plan.jobs.size)
  }

  fn show_plan() {
    state.show(:plan)
    Window.focus("plan")
  }

  <div class="adding">
    <span id="crew">"Crew"</span>
    <div class="segmented" role="group" aria-labelledby="crew">
      for crew in 1..=crew_count {
        <button aria-label="Crew {crew}" aria-pressed={crew == @crew} on.click={@crew = crew}>
          "{crew}"
        </button>
      }
    </div>
    <button class="primary" on.click={add()}><Icon name={icons.plus}/>"Add to plan"</button>
  </div>
  <div class="adding-notes">
    // The chart can't try the best start, since it's there already.
    <label>
      <input
        id="pin"
        type="checkbox"
        checked={planner.tried is not none}
        on.change={planner.try_start(if checked { planner.period.slot } else { none })}
      />
      "Pin it at {clock.text(planner.period.start())}"
    </label>
    <p class="outcome" role="status">
      if @outcome is some(:added(number)) {
        "Added as job {number}. "
        <button class="link" on.click={show_plan()}>"See the plan"</button>
      } else if planner.tried is none {
        "Or the plan chooses its start."
      }
    </p>
  </div>
  if @outcome is some(:refused(reason)) {
    <p class="alert danger" role="alert">"That job wasn't added. {reason}"</p>
  }
}
