// The lemmas behind the claims of ../impact.stet.
part of impact

// A class's tally of the disturbed trips is a tally of the whole day's trips too.
proof fn classes_of_the_day(parts: [Tally], trips: [Trip], plan: Schedule) {
  spec disturbed = trips.filter(trip => first_job(trip, plan) is not none)

  require parts.size == Vehicle.all.size
  require every vehicle: Vehicle {
    parts[Int(vehicle)].is_of(
      disturbed,
      trip => Filter {}.keeps(trip) and trip.ticket.vehicle == vehicle,
    )
  }

  claim every vehicle: Vehicle {
    parts[Int(vehicle)].is_of(
      trips,
      trip => meets_any(trip.ticket, plan.jobs, plan.starts) and trip.ticket.vehicle == vehicle,
    )
  }
}

// And so is a job's.
proof fn jobs_of_the_day(parts: [Tally], trips: [Trip], plan: Schedule) {
  spec disturbed = trips.filter(trip => first_job(trip, plan) is not none)

  require parts.size == plan.jobs.size
  require every i in 0..plan.jobs.size {
    parts[i].is_of(disturbed, trip => Filter {}.keeps(trip) and first_job(trip, plan) == i)
  }

  claim every i in 0..plan.jobs.size {
    parts[i].is_of(trips, trip => meets_first(trip.ticket, plan, i))
  }
}

// It's enough to look for a job's meetings among the disturbed trips.
proof fn meetings_are_disturbed(trips: [Trip], plan: Schedule, job: Int) {
  require 0 <= job < plan.jobs.size

  spec disturbed = trips.filter(trip => first_job(trip, plan) is not none)
  spec closed = plan.jobs[job].stretches
  claim disturbed.count(trip => is_disturbed(trip, closed, plan.period(job)))
    == disturbed_count(trips, closed, plan.period(job))

  prove every trip in trips {
    if is_disturbed(trip, closed, plan.period(job)) {
      meets_any(trip.ticket, plan.jobs, plan.starts)
    }
  }
}
