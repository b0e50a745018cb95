// The plan: several jobs, and when each starts.
import ./closure { Period, Shift, Slot, is_closed_at }
import ./job { Crew, Job, are_allowed, are_pins_allowed, clash, crew_count, disturbed_by }
import ./network { Stretch }
import ./search { comes_before }
import ./spared { Spared }
import ./trip { Trip }

pub const most_jobs = 8
pub const most_free = 3

pub type Plan { pub readonly jobs: List<Job>, pub readonly starts: List<Slot> }
  claim is_within_limits(@jobs)
  claim are_allowed(@jobs, @starts)

spec fn is_within_limits(jobs: [Job]) -> Bool {
  jobs.size <= 8 and jobs.count(job => job.pin is none) <= 3
}

// Why some jobs can't be a plan. A job is named by its position.
pub type Refusal =
  | too_many_jobs
  | too_many_free
  | outside_shift(job: Int)
  | same_crew(first: Int, second: Int)
  | same_stretch(first: Int, second: Int, stretch: Stretch)
  | overbooked(crew: Crew, shift: Shift, hours: Int)
  | no_room

// Gives the jobs their earliest allowed starts. Whether they have any doesn't depend on the trips.
pub fn Plan.new(jobs: List<Job>) -> Plan fails Refusal {
  claim succeeds
    == (is_within_limits(jobs) and any starts: List<Slot> { are_allowed(jobs, starts) })
  claim if succeeds { result.jobs == jobs }

  if jobs.size > most_jobs { fail Refusal.too_many_jobs }
  if jobs.count(job => job.pin is none) > most_free { fail Refusal.too_many_free }
  check_pins(jobs)
  starts = search.cheapest(jobs, _ => 0) else fail why_no_room(jobs)
  Plan { jobs, starts }
}

pub fn Plan.empty() -> Plan { Plan { jobs: [], starts: [] } }

// The same jobs, with the free ones at their best starts for these trips.
pub fn Plan.quietest(self, trips: [Trip]) -> Plan {
  claim result.jobs == @jobs

  spec fewest = disturbed_by(trips, @jobs, result.starts)
  claim every others: List<Slot> {
    if are_allowed(@jobs, others) { fewest <= disturbed_by(trips, @jobs, others) }
  }

  // Among equals, job 1 starts earliest in its shift, then job 2, and so on.
  claim every others: List<Slot> {
    if are_allowed(@jobs, others) and comes_before(others, result.starts, @jobs) {
      fewest < disturbed_by(trips, @jobs, others)
    }
  }

  spared = Spared(trips, @jobs)
  starts = search.cheapest(@jobs, tried => trips.size - spared.by(tried))
    else panic("the starts that it has are allowed")
  Plan { jobs: @jobs, starts }
}

// Taking a job away can't be refused, since the others can stay where they are.
pub fn Plan.remove(edit self, position: Size) {
  require position < @jobs.size
  claim @jobs == (old @jobs).without(position)

  _ = @jobs.remove(position)
  _ = @starts.remove(position)
}

pub fn Plan.period(self, job: Int) -> Period { @jobs[job].at(@starts[job]) }

// The position of the job that has the stretch closed at that time. There's never more than one.
pub fn Plan.job_closing(self, stretch: Stretch, time: Int) -> Int? {
  claim if result is some(i) { 0 <= i < @jobs.size }
  claim every i, job in @jobs {
    (result == i) == (job.stretches.has(stretch) and is_closed_at(@period(i), time))
  }

  for i, job in @jobs {
    if job.stretches.has(stretch) and @period(i).holds(time) { return i }
  }

  none
}

// At no second is a crew on two jobs, or a stretch closed by two.
pub proof fn nothing_is_double_booked(plan: Plan, first: Int, second: Int, time: Int) {
  require 0 <= first < second < plan.jobs.size
  require is_closed_at(plan.period(first), time) and is_closed_at(plan.period(second), time)

  claim plan.jobs[first].crew != plan.jobs[second].crew
  claim every stretch in plan.jobs[first].stretches { not plan.jobs[second].stretches.has(stretch) }
}

// No night job closes a road by day, and no day job closes one by night.
pub proof fn nobody_works_out_of_hours(plan: Plan, job: Int, time: Int) {
  require 0 <= job < plan.jobs.size and 0 <= time < 86_400 and is_closed_at(plan.period(job), time)

  claim if plan.jobs[job].shift == :night { time < 6 * 3600 or time >= 20 * 3600 }
  claim if plan.jobs[job].shift == :daylight { 7 * 3600 <= time < 19 * 3600 }
}

fn check_pins(jobs: [Job]) fails Refusal {
  claim succeeds == are_pins_allowed(jobs)

  for second, job in jobs {
    period = job.at(job.pin else continue)
    if not job.shift.allows(period) { fail Refusal.outside_shift(second) }
    for first, other in jobs[..second] {
      invariant every earlier in jobs[..first] {
        if earlier.pin is some(pin) {
          not clash(job, period.slot, earlier, pin) and not clash(earlier, pin, job, period.slot)
        }
      }

      if not period.overlaps(other.at(other.pin else continue)) { continue }
      if job.crew == other.crew { fail Refusal.same_crew(first, second) }
      if job.stretches.first_where(it => other.stretches.has(it)) is some(stretch) {
        fail Refusal.same_stretch(first, second, stretch)
      }
    }
  }
}

// The plainest reason is that a crew has more work than its shift has hours.
fn why_no_room(jobs: [Job]) -> Refusal {
  for crew in 1..=crew_count {
    for shift in Shift.all {
      hours =
        jobs.sum(job => if job.crew == crew and job.shift == shift { Int(job.hours) } else { 0 })
      if hours > min(shift.hours, 24) { return :overbooked(crew, shift, hours) }
    }
  }

  :no_room
}
