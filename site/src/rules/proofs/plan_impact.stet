// The lemmas behind the claims of ../plan_impact.stet.
part of plan_impact

// A job's tally of the disturbed trips is a tally of the whole day's trips too.
proof fn jobs_of_the_day(parts: [Tally], trips: [Trip], plan: Plan) {
  spec disturbed = trips.filter(trip => first_job(trip, plan) is not none)

  require parts.size == plan.jobs.size
  require every i in 0..plan.jobs.size {
    parts[i].is_of(disturbed, trip => Filter {}.keeps(trip) and first_job(trip, plan) == i)
  }

  claim every i in 0..plan.jobs.size {
    parts[i].is_of(trips, trip => meets_first(trip.ticket, plan, i))
  }
}

// It's enough to look for a job's meetings among the disturbed trips.
proof fn meetings_are_disturbed(trips: [Trip], plan: Plan, job: Int) {
  require 0 <= job < plan.jobs.size

  spec disturbed = trips.filter(trip => first_job(trip, plan) is not none)
  spec closed = plan.jobs[job].stretches
  claim disturbed.count(trip => is_disturbed(trip, closed, plan.period(job)))
    == disturbed_count(trips, closed, plan.period(job))

  prove every trip in trips {
    if is_disturbed(trip, closed, plan.period(job)) {
      meets_any(trip.ticket, plan.jobs, plan.starts)
    }
  }
}

// A trip loses to the whole plan just what it would if its first job were the only one.
proof fn leaves_at_first_job(trip: Trip, plan: Plan) {
  claim lost_to_plan(trip, plan) == match first_job(trip, plan) {
    some(job) => loss.of_trip(trip, plan.jobs[job].stretches, plan.period(job))
    none => 0
  }

  claim 0 <= lost_to_plan(trip, plan) <= trip.ticket.toll

  if first_job(trip, plan) is some(job) {
    same_first_leg(trip, plan, job)
  } else {
    nothing_blocks(trip, plan)
  }
}

proof fn same_first_leg(trip: Trip, plan: Plan, job: Int) {
  require 0 <= job < plan.jobs.size and meets_first(trip.ticket, plan, job)
  claim lost_to_plan(trip, plan)
    == lost_to_closure(trip, plan.jobs[job].stretches, plan.period(job))

  prove every leg in 0..trip.legs.size {
    has_left_for_a_job(trip.ticket, leg, plan)
      == has_left_by(trip.ticket, leg, plan.jobs[job].stretches, plan.period(job))
  }
}

proof fn nothing_blocks(trip: Trip, plan: Plan) {
  require not meets_any(trip.ticket, plan.jobs, plan.starts)
  claim lost_to_plan(trip, plan) == 0

  prove every leg in 0..trip.legs.size { not has_left_for_a_job(trip.ticket, leg, plan) }
}

// It's enough to look for losses among the disturbed trips, and none is more than its toll.
proof fn losses_of_the_day(trips: [Trip], plan: Plan) {
  spec disturbed = trips.filter(trip => first_job(trip, plan) is not none)
  spec lost = disturbed.sum(trip => lost_to_plan(trip, plan))
  claim lost == trips.sum(trip => lost_to_plan(trip, plan))
  claim 0 <= lost <= disturbed.sum(trip => trip.ticket.toll)

  prove every trip in trips {
    0
      <= lost_to_plan(trip, plan)
      <= if first_job(trip, plan) is none { 0 } else { trip.ticket.toll }
  } by {
    leaves_at_first_job(trip, plan)
  }
}

// The same goes for each job's.
proof fn losses_of_a_job(trips: [Trip], plan: Plan, job: Int) {
  require 0 <= job < plan.jobs.size

  spec disturbed = trips.filter(trip => first_job(trip, plan) is not none)
  claim lost_to_job(disturbed, plan, job) == lost_to_job(trips, plan, job)
  claim 0
    <= lost_to_job(trips, plan, job)
    <= trips.sum(trip => if meets_first(trip.ticket, plan, job) { trip.ticket.toll } else { 0 })

  prove every trip in trips { 0 <= lost_to_plan(trip, plan) <= trip.ticket.toll }
}
