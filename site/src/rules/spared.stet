// How many trips a plan would spare, for all the starts of its free jobs.
import ./clock { hour }
import ./closure {
  Hours, Period, Slot, arrivals_at, finds_closed, is_disturbed, slot_count, slot_length,
}
import ./cube { Cube, Step, count_at, level }
import ./job { Job, disturbed_by, meets_any }
import ./trip { Trip }

// `counts` has a side for each of the free jobs, whose positions in the plan are `free`. Any side
// that's left over is the same all along.
pub type Spared { free: List<Int>, counts: Cube }

spec fn keeps_pins(jobs: [Job], starts: [Slot]) -> Bool {
  starts.size == jobs.size and every i, job in jobs { job.pin is none or job.pin == starts[i] }
}

pub fn Spared.new(trips: [Trip], jobs: [Job]) -> Spared {
  require jobs.count(job => job.pin is none) <= 3
  claim every starts: List<Slot> {
    if keeps_pins(jobs, starts) {
      result.by(starts) == trips.size - disturbed_by(trips, jobs, starts)
    }
  }

  free = free_positions(jobs)
  var marks: Cube = cube.empty()
  for done, trip in trips {
    invariant every starts: List<Slot> {
      if keeps_pins(jobs, starts) {
        marked(marks, free, starts) == done - disturbed_by(trips[..done], jobs, starts)
      }
    }

    mark_trip(edit marks, trip, jobs, free)
  }

  Spared { free, counts: cube.counts(marks) }
}

pub fn Spared.by(self, starts: [Slot]) -> Int {
  a = start_of(starts, @free.get(0))
  b = start_of(starts, @free.get(1))
  c = start_of(starts, @free.get(2))
  @counts[a][b][c]
}

fn start_of(starts: [Slot], job: Int?) -> Slot { starts[job else return 0] }

spec fn marked(marks: Cube, free: [Int], starts: [Slot]) -> Int {
  require every i in free { 0 <= i < starts.size }

  count_at(
    marks,
    start_of(starts, free.get(0)),
    start_of(starts, free.get(1)),
    start_of(starts, free.get(2)),
  )
}

spec fn are_the_free(positions: [Int], jobs: [Job]) -> Bool {
  (every i in positions { 0 <= i < jobs.size })
    and every i, job in jobs { positions.has(i) == (job.pin is none) }
}

fn free_positions(jobs: [Job]) -> List<Int> {
  claim are_the_free(result, jobs) and result.size == jobs.count(job => job.pin is none)

  var free = List<Int>()
  for i, job in jobs {
    if job.pin is none { free.push(i) }
  }

  free
}

// Adds one to the count of all the starts that spare the trip.
fn mark_trip(edit marks: Cube, trip: Trip, jobs: [Job], free: [Int]) {
  proved require are_the_free(free, jobs) and free.size <= 3
  claim every starts: List<Slot> {
    if keeps_pins(jobs, starts) {
      marked(marks, free, starts)
        == marked(old marks, free, starts) + Int(not meets_any(trip.ticket, jobs, starts))
    }
  }

  if jobs.any(job => job.pin is some(pin) and is_disturbed(trip, job.stretches, job.at(pin))) {
    return
  }

  first = side(trip, jobs, free.get(0))
  second = side(trip, jobs, free.get(1))
  third = side(trip, jobs, free.get(2))
  cube.mark(edit marks, first, second, third)
}

// The level is 1 for the job's starts that spare the trip, and 0 for the others.
fn side(trip: Trip, jobs: [Job], position: Int?) -> List<Step> {
  require if position is some(i) { 0 <= i < jobs.size }
  claim every slot: Slot {
    level(result, slot)
      == if position is some(i) {
        Int(not finds_closed(trip.ticket, jobs[i].stretches, jobs[i].at(slot)))
      } else {
        1
      }
  }

  job = jobs[position else return [Step { slot: 0, by: 1 }]]
  gaps(arrivals_at(trip, job.stretches), job.hours)
}

// Goes from one arrival to the next, and steps up for the starts that fit in between.
fn gaps(arrivals: [Int], hours: Hours) -> List<Step> {
  claim every slot: Slot {
    level(result, slot) == Int(not arrivals.any(time => Period { slot, hours }.holds(time)))
  }

  length = hours * hour / slot_length
  var steps = List<Step>(), from = 0
  while from < slot_count {
    invariant every slot: Slot {
      level(steps, slot)
        == Int(slot < from and not arrivals.any(time => Period { slot, hours }.holds(time)))
    }

    wait = quarters_until(arrivals, from)
    if wait >= length {
      steps.push(Step { slot: from, by: 1 })
      if Slot.of(from + wait - length + 1) is some(slot) { steps.push(Step { slot, by: -1 }) }
    }

    from += wait + 1
  }

  steps
}

// How many whole quarter hours pass from a slot until the next arrival. With none, it's two days.
fn quarters_until(arrivals: [Int], from: Slot) -> Int {
  claim 0 <= result <= 2 * slot_count

  // Until then, a closure catches the trip just if it lasts as far as that arrival.
  claim every slot: Slot, hours: Hours {
    if from <= slot <= from + result {
      arrivals.any(time => Period { slot, hours }.holds(time)) == (from + result < slot + hours * 4)
    }
  }

  var least = 2 * slot_count
  for time in arrivals {
    invariant 0 <= least <= 2 * slot_count

    least = min(least, clock.time_of_day(time - from * slot_length) / slot_length)
  }

  least
}
