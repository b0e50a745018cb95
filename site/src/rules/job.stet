// A job of the plan, and which starts a plan's jobs may have.
import ./closure { Hours, Period, Shift, Slot, finds_closed }
import ./network { Stretch }
import ./trip { Ticket, Trip }

pub const crew_count = 4

pub type Crew = Int where 1 <= it <= crew_count

// A job is free unless it has a pin, which is the start that it keeps.
pub data Job { stretches: List<Stretch>, crew: Crew, hours: Hours, shift: Shift, pin: Slot? = none }
  where not stretches.is_empty()

pub fn Job.at(self, start: Slot) -> Period { Period { slot: start, hours: @hours } }

pub fn Job.alphabetical(self) -> List<Stretch> { @stretches.sorted_by(stretch => stretch.title()) }

// Every job fits its shift and keeps any pin, and no two get in each other's way.
pub spec fn are_allowed(jobs: [Job], starts: [Slot]) -> Bool {
  starts.size == jobs.size
    and (every i, job in jobs { may_start(job, starts[i]) })
    and every i, job in jobs {
      every j, other in jobs { i == j or not clash(job, starts[i], other, starts[j]) }
    }
}

// The pinned jobs would be allowed if there were no free ones.
pub spec fn are_pins_allowed(jobs: [Job]) -> Bool {
  every i, job in jobs {
    if job.pin is some(pin) {
      may_start(job, pin) and every j, other in jobs {
        if i != j and other.pin is some(other_pin) { not clash(job, pin, other, other_pin) }
      }
    }
  }
}

pub spec fn may_start(job: Job, start: Slot) -> Bool {
  job.shift.allows(job.at(start)) and (job.pin is none or job.pin == start)
}

pub spec fn clash(job: Job, start: Slot, other: Job, other_start: Slot) -> Bool {
  job.competes_with(other) and job.at(start).overlaps(other.at(other_start))
}

// Whether the two have to be done at different times.
pub fn Job.competes_with(self, other: Job) -> Bool {
  claim result
    == (@crew == other.crew
      or any stretch: Stretch { @stretches.has(stretch) and other.stretches.has(stretch) })

  @crew == other.crew or @stretches.any(stretch => other.stretches.has(stretch))
}

// Each stretch is closed in its own job's hours.
pub spec fn meets_any(ticket: Ticket, jobs: [Job], starts: [Slot]) -> Bool {
  opaque

  require starts.size == jobs.size

  any i, job in jobs { finds_closed(ticket, job.stretches, job.at(starts[i])) }
}

// A trip counts once, however many jobs it meets.
pub spec fn disturbed_by(trips: [Trip], jobs: [Job], starts: [Slot]) -> Int {
  require starts.size == jobs.size

  trips.count(trip => meets_any(trip.ticket, jobs, starts))
}
