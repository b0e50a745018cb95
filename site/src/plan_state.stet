// The plan that the page holds. It counts every trip of the day, and no pick changes it.
import ./rules/clock { hour }
import ./rules/closure { Period }
import ./rules/job { Job }
import ./rules/plan { Refusal, Plan, most_free, most_jobs }
import ./rules/plan_impact { PlanImpact }
import ./state

pub data Refused { reason: Text }

// Its starts only show that the jobs have room. The best ones follow from the trips.
var accepted = Plan.empty()

pub live jobs = @accepted.jobs
pub live best = @accepted.quietest(state.trips)
pub live impact = PlanImpact(state.trips, @best)

// The plan's day begins with the day shift, so that midnight falls in the middle of its night.
const day_begins = 7 * hour

// When each job starts and ends in that day. After midnight, these times go on from 24:00.
pub live spans: List<(Int, Int)> = List.filled_by(@jobs.size, i => span(@best.period(i)))
pub live first_start = @spans.map(span => span.0).min() else day_begins

fn span(period: Period) -> (Int, Int) {
  start = day_begins + clock.time_of_day(period.start() - day_begins)
  (start, start + period.hours * hour)
}

pub fn add(job: Job) fails Refused { accept(@jobs + [job]) }

pub fn change(position: Int, job: Job) fails Refused {
  var changed = copy @jobs
  changed[position] = job
  accept(changed)
}

pub fn remove(position: Int) { @accepted.remove(position) }

fn accept(jobs: List<Job>) fails Refused {
  @accepted = Plan(jobs) catch refusal { fail Refused { reason: explain(refusal, jobs) } }
}

fn explain(refusal: Refusal, jobs: [Job]) -> Text {
  match refusal {
    :too_many_jobs => "A plan has at most {most_jobs} jobs."
    :too_many_free => "At most {most_free} jobs can be free, so pin another first."
    :outside_shift(i) => "Job {i + 1} would run outside its shift ({jobs[i].shift.title})."
    :same_crew(a, b) => "Crew {jobs[a].crew} would be on jobs {a + 1} and {b + 1} at once."
    :same_stretch(a, b, stretch) =>
      "Jobs {a + 1} and {b + 1} would close {stretch.title()} at once."
    :overbooked(crew, shift, hours) => {
      "Crew {crew} would have {hours} hours of work, which don't fit the shift ({shift.title})."
    }
    :no_room => "The free jobs wouldn't all fit their shifts, unless a crew or a stretch had two jobs at once."
  }
}
