// The plan's own view: whom it disturbs, and its jobs.
import browser
import icons { Icon }
import ../double_clicks
import ../plan_state
import ../rules/files/plan_writer
import ../rules/job { Job }
import ../words
import ./job_form { JobDialog }
import ./sign { RoadSign }
import ./who { WhoIsDisturbed }

fn download() {
  Files.download(File([plan_writer.write(plan_state.best, plan_state.impact)], "plan.csv"))
}

pub view PlanPanel() {
  <div id="plan" class="plan" tabindex="-1">
    <header>
      <h2>"The plan"</h2>
      <button class="small" disabled={plan_state.jobs.is_empty()} on.click={download()}>
        <Icon name={icons.download}/>"Download plan"
      </button>
    </header>
    if plan_state.jobs.is_empty() {
      <RoadSign headline="No jobs" detail="Nobody is disturbed" is_idle/>
      <p class="note">
        "Pick the stretches of a job, and press “Add to plan” under “When to close it?”. "
        "The page arranges the jobs together, to disturb the fewest trips."
      </p>
    } else {
      <RoadSign
        headline={words.trip_count(plan_state.impact.disturbed.total.trips)}
        detail="disturbed by {words.job_count(plan_state.jobs.size)}"
      />
      <WhoIsDisturbed disturbed={plan_state.impact.disturbed}/>
      <ol class="jobs" aria-label="Jobs">
        for i, job in plan_state.jobs key i { <JobCard position={i} job={job}/> }
      </ol>
      <p class="note">
        "A trip counts once, for the first job that it would meet along its route. "
        "It leaves the motorway there, and that job loses the tolls for the rest of the way. "
        "Picks don't narrow the plan, which counts every trip."
      </p>
    }
  </div>
}

view JobCard(position: Int, job: Job) {
  var is_changing = false
  var problem = ""

  task forget_problem {
    restart on plan_state.jobs

    @problem = ""
  }

  fn toggle_pin() {
    pin = if job.pin is none { some(plan_state.best.starts[position]) } else { none }
    plan_state.change(position, Job { ..job, pin }) catch e {
      @problem = "Nothing was changed. {e.reason}"
    }
  }

  // The next job takes this one's place, so the focus leaves, or a second press would remove it.
  fn remove() {
    plan_state.remove(position)
    Window.focus("plan")
  }

  number = position + 1
  pin_verb = if job.pin is none { "Pin" } else { "Unpin" }
  first_met = plan_state.impact.first_met[position]

  <li id="job-{number}" class="job">
    <h3>
      <span class="job-number">"Job {number}"</span>
      <span class="period">{plan_state.best.period(position).text()}</span>
      <span class="badge" class.warning={job.pin is not none}>
        if job.pin is none { "Free" } else { "Pinned" }
      </span>
    </h3>
    <div class="actions">
      <button
        class="small"
        aria-label="{pin_verb} job {number}"
        on.click={
          double_clicks.ignore_rest()
          toggle_pin()
        }
      >
        {pin_verb}
      </button>
      <button class="small" aria-label="Change job {number}" on.click={@is_changing = true}>
        "Change"
      </button>
      <button
        class="small icon"
        aria-label="Remove job {number}"
        on.click={
          double_clicks.ignore_rest()
          remove()
        }
      >
        <Icon name={icons.trash_2}/>
      </button>
    </div>
    if @problem != "" { <p class="alert danger" role="alert">{@problem}</p> }
    <p class="closes">{job.alphabetical().map(stretch => stretch.title()).join(", ")}</p>
    <p class="terms">"Crew {job.crew} · {words.hour_count(job.hours)} · {job.shift.title}"</p>
    <dl>
      <div>
        <dt>"Found closed by"</dt><dd>{words.trip_count(plan_state.impact.meetings[position])}</dd>
      </div>
      <div><dt>"Met first by"</dt><dd>{words.trip_count(first_met.trips)}</dd></div>
      <div><dt>"Trips meeting it first pay"</dt><dd>{words.euros(first_met.cents)}</dd></div>
      <div>
        <dt>"Tolls lost"</dt><dd>{words.euros(plan_state.impact.lost_by_job[position])}</dd>
      </div>
    </dl>
    if @is_changing {
      <JobDialog position={position} job={job} on.close={@is_changing = false}/>
    }
  </li>
}
