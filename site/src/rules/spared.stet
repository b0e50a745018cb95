// How many trips a plan would spare, for all the starts of its free jobs.
import ./clock { hour }
import ./closure { Hours, Period, Slot, arrivals_at, is_disturbed, slot_count, slot_length }
import ./cube { Cube, Step, level }
import ./job { Job }
import ./trip { Trip }

// `counts` has a side for each of the free jobs, whose positions in the plan are `free`. Any side
// that's left over is the same all along.
pub type Spared { free: List<Int>, counts: Cube }

pub fn Spared.new(trips: [Trip], jobs: [Job]) -> Spared {
  require jobs.count(job => job.pin is none) <= 3

  var free = List<Int>()
  for i, job in jobs {
    if job.pin is none { free.push(i) }
  }

  var marks: Cube = cube.empty()
  for trip in trips {
    if jobs.any(job => job.pin is some(pin) and is_disturbed(trip, job.stretches, job.at(pin))) {
      continue
    }

    cube.mark(
      edit marks,
      side(trip, jobs, free.get(0)),
      side(trip, jobs, free.get(1)),
      side(trip, jobs, free.get(2)),
    )
  }

  Spared { free, counts: cube.counts(marks) }
}

pub fn Spared.by(self, starts: [Slot]) -> Int {
  a = start_of(starts, @free.get(0))
  b = start_of(starts, @free.get(1))
  c = start_of(starts, @free.get(2))
  @counts[a][b][c]
}

fn start_of(starts: [Slot], job: Int?) -> Slot { starts[job else return 0] }

// The level is 1 for the job's starts that spare the trip, and 0 for the others.
fn side(trip: Trip, jobs: [Job], position: Int?) -> List<Step> {
  job = jobs[position else return [Step { slot: 0, by: 1 }]]
  gaps(arrivals_at(trip, job.stretches), job.hours)
}

// Goes from one arrival to the next, and steps up for the starts that fit in between.
fn gaps(arrivals: [Int], hours: Hours) -> List<Step> {
  claim every slot: Slot {
    level(result, slot) == Int(not arrivals.any(time => Period { slot, hours }.holds(time)))
  }

  length = hours * hour / slot_length
  var steps = List<Step>(), from = 0
  while from < slot_count {
    wait = quarters_until(arrivals, from)
    if wait >= length {
      steps.push(Step { slot: from, by: 1 })
      if Slot.of(from + wait - length + 1) is some(slot) { steps.push(Step { slot, by: -1 }) }
    }

    from += wait + 1
  }

  steps
}

// How many whole quarter hours pass from a slot until the next arrival. With none, it's two days.
fn quarters_until(arrivals: [Int], from: Slot) -> Int {
  var least = 2 * slot_count
  for time in arrivals {
    least = min(least, clock.time_of_day(time - from * slot_length) / slot_length)
  }

  least
}
