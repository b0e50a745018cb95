// Tries all the allowed starts of a plan's free jobs, to find those that cost the least.
import ./closure { Period, Slot, is_earlier, slot_count }
import ./job { Job, are_allowed, are_pins_allowed, clash, may_start }

pub data Found { starts: List<Slot>, cost: Int }

// The first job that starts differently in the two starts earlier in its shift in `starts`.
pub spec fn comes_before(starts: [Slot], others: [Slot], jobs: [Job]) -> Bool {
  require starts.size == jobs.size and others.size == jobs.size

  any i, job in jobs {
    (every j in 0..i { starts[j] == others[j] })
      and is_earlier(job.at(starts[i]), job.at(others[i]), job.shift)
  }
}

// Nothing costs less than `best`, and nothing that comes before it costs as little.
spec fn beats(best: [Slot], others: [Slot], jobs: [Job], cost: fn([Slot]) -> Int) -> Bool {
  require best.size == jobs.size and others.size == jobs.size

  cost(best) < cost(others) or (cost(best) == cost(others) and not comes_before(others, best, jobs))
}

// So the search can start above any cost, and stop as soon as it finds 0.
spec fn is_a_count(cost: fn([Slot]) -> Int, jobs: [Job]) -> Bool {
  every starts: List<Slot> {
    if are_allowed(jobs, starts) { 0 <= cost(starts) < Int.max_value() }
  }
}

// This is none if the free jobs have no room.
pub fn cheapest(jobs: [Job], cost: fn([Slot]) -> Int) -> List<Slot>? {
  proved require are_pins_allowed(jobs) and is_a_count(cost, jobs)
  claim if result is some(best) { are_allowed(jobs, best) }
  claim every others: List<Slot> {
    if are_allowed(jobs, others) { result is some(best) and beats(best, others, jobs, cost) }
  }

  var starts: List<Slot> = jobs.map(job => job.pin else 0)

  search(jobs, edit starts, 0, Int.max_value(), cost)?.starts
}

// The search has got as far as the job at `from`, so the pinned jobs and those before it stay put.
spec fn is_settled(jobs: [Job], job: Int, from: Int) -> Bool {
  require 0 <= job < jobs.size

  job < from or jobs[job].pin is not none
}

spec fn are_allowed_so_far(jobs: [Job], starts: [Slot], from: Int) -> Bool {
  starts.size == jobs.size
    and (every i, job in jobs {
      if is_settled(jobs, i, from) { may_start(job, starts[i]) }
    })
    and every i, job in jobs {
      every j, other in jobs {
        if i != j and is_settled(jobs, i, from) and is_settled(jobs, j, from) {
          not clash(job, starts[i], other, starts[j])
        }
      }
    }
}

// `others` is one of the ways that the search could go on from `starts`.
spec fn goes_on(others: [Slot], starts: [Slot], jobs: [Job], from: Int) -> Bool {
  require starts.size == jobs.size and from <= jobs.size

  are_allowed(jobs, others) and every i in 0..from { others[i] == starts[i] }
}

// Moves the free jobs from `from` on, to find the best starts that cost less than `limit`.
fn search(
  jobs: [Job],
  edit starts: List<Slot>,
  from: Size,
  limit: Int,
  cost: fn([Slot]) -> Int,
) -> Found? {
  proved require from <= jobs.size
    and are_allowed_so_far(jobs, starts, from)
    and is_a_count(cost, jobs)
  claim starts.size == jobs.size
  claim every i in 0..jobs.size {
    if is_settled(jobs, i, from) { starts[i] == (old starts)[i] }
  }

  claim if result is some(best) {
    goes_on(best.starts, old starts, jobs, from)
      and best.cost == cost(best.starts)
      and best.cost < limit
  }

  claim every others: List<Slot> {
    if goes_on(others, old starts, jobs, from) {
      if result is some(best) {
        beats(best.starts, others, jobs, cost)
      } else {
        cost(others) >= limit
      }
    }
  }

  if from == jobs.size {
    found = cost(starts)
    return if found < limit { Found { starts, cost: found } } else { none }
  }

  job = jobs[from]
  if job.pin is not none { return search(jobs, edit starts, from + 1, limit, cost) }

  taken = taken_periods(jobs, starts, from)
  var best: Found? = none
  for step in 0..slot_count {
    invariant starts.size == jobs.size
    invariant every i in 0..jobs.size {
      if is_settled(jobs, i, from) { starts[i] == (old starts)[i] }
    }

    invariant if best is some(found) {
      goes_on(found.starts, old starts, jobs, from)
        and found.cost == cost(found.starts)
        and found.cost < limit
        and job.shift.steps_to(found.starts[from]) < step
    }

    invariant every others: List<Slot> {
      if goes_on(others, old starts, jobs, from) and job.shift.steps_to(others[from]) < step {
        if best is some(found) {
          beats(found.starts, others, jobs, cost)
        } else {
          cost(others) >= limit
        }
      }
    }

    to_beat = best?.cost else limit
    if to_beat == 0 { break }

    period = job.at(job.shift.slot_after(step))
    if not job.shift.allows(period) or taken.any(other => period.overlaps(other)) { continue }
    starts[from] = period.slot
    if search(jobs, edit starts, from + 1, to_beat, cost) is some(better) { best = better }
  }

  best
}

// The hours that a free job has to keep clear of, for the pinned jobs and those that come before
// it.
fn taken_periods(jobs: [Job], starts: [Slot], at: Size) -> List<Period> {
  require at < jobs.size and starts.size == jobs.size
  claim every start: Slot {
    result.any(other => jobs[at].at(start).overlaps(other)) == any i, other in jobs {
      is_settled(jobs, i, at) and clash(jobs[at], start, other, starts[i])
    }
  }

  var taken = List<Period>()
  for i, other in jobs {
    if (i < at or other.pin is not none) and jobs[at].competes_with(other) {
      taken.push(other.at(starts[i]))
    }
  }

  taken
}
