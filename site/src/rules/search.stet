// Tries all the allowed starts of a plan's free jobs, to find those that cost the least.
import ./closure { Period, Slot, is_earlier, slot_count }
import ./job { Job, are_allowed, clash, may_start }

pub data Found { starts: List<Slot>, cost: Size }

// The first job that starts differently in the two starts earlier in its shift in `starts`.
pub spec fn comes_before(starts: [Slot], others: [Slot], jobs: [Job]) -> Bool {
  require starts.size == jobs.size and others.size == jobs.size

  any i, job in jobs {
    starts[..i] == others[..i] and is_earlier(job.at(starts[i]), job.at(others[i]), job.shift)
  }
}

// The pinned jobs have to be allowed by themselves. This is none if the free ones have no room.
pub fn cheapest(jobs: [Job], cost: fn([Slot]) -> Size) -> List<Slot>? {
  var starts: List<Slot> = jobs.map(job => job.pin else 0)
  search(jobs, edit starts, 0, Int.max_value(), cost)?.starts
}

// Moves the free jobs from `from` on, to find the best starts that cost less than `limit`.
fn search(
  jobs: [Job],
  edit starts: List<Slot>,
  from: Size,
  limit: Int,
  cost: fn([Slot]) -> Size,
) -> Found? {
  if from == jobs.size {
    found = cost(starts)
    return if found < limit { Found { starts, cost: found } } else { none }
  }

  job = jobs[from]
  if job.pin is not none { return search(jobs, edit starts, from + 1, limit, cost) }

  taken = taken_periods(jobs, starts, from)
  var best: Found? = none
  for step in 0..slot_count {
    to_beat = best?.cost else limit
    if to_beat == 0 { break }

    period = job.at(job.shift.slot_after(step))
    if not job.shift.allows(period) or taken.any(other => period.overlaps(other)) { continue }
    starts[from] = period.slot
    if search(jobs, edit starts, from + 1, to_beat, cost) is some(better) { best = better }
  }

  best
}

// The hours that a free job has to keep clear of, for the pinned jobs and those that come before
// it.
fn taken_periods(jobs: [Job], starts: [Slot], at: Size) -> List<Period> {
  var taken = List<Period>()
  for i, other in jobs {
    if (i < at or other.pin is not none) and jobs[at].competes_with(other) {
      taken.push(other.at(starts[i]))
    }
  }

  taken
}
