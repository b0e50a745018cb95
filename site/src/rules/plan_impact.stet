// Whom a plan disturbs: its totals, each job's figures, and the arrows on the diagram.
import ./closure { disturbed_count, is_closed_at, is_disturbed }
import ./disturbed { Disturbed }
import ./filter { Filter }
import ./job { meets_any }
import ./loss { has_left_by, lost_to_closure }
import ./plan { Plan }
import ./tally { Tally }
import ./trip { Ticket, Trip }

part proofs/plan_impact

// For each job, `meetings` has the trips that would find it closed, and `first_met` has those that
// would meet it before any other job. Those leave the motorway there, and `lost_by_job` has the
// cents that are lost on them.
pub type PlanImpact {
  pub readonly disturbed: Disturbed,
  pub readonly meetings: List<Int>,
  pub readonly first_met: List<Tally>,
  pub readonly lost_by_job: List<Int>,
}
  // The jobs' trips and their tolls add up to the plan's.
  claim @first_met.sum(part => part.trips) == @disturbed.total.trips
  claim @first_met.sum(part => part.cents) == @disturbed.total.cents
  // The jobs' losses add up to the plan's, and none is more than its trips pay.
  claim @lost_by_job.sum() == @disturbed.lost
  claim @lost_by_job.size == @first_met.size
  claim every i, lost in @lost_by_job { 0 <= lost <= @first_met[i].cents }

pub fn PlanImpact.new(trips: [Trip], plan: Plan) -> PlanImpact {
  claim result.disturbed.is_of(trips.filter(trip => meets_any(trip.ticket, plan.jobs, plan.starts)))
  claim result.meetings.size == plan.jobs.size and result.first_met.size == plan.jobs.size
  claim every i, job in plan.jobs {
    result.meetings[i] == disturbed_count(trips, job.stretches, job.at(plan.starts[i]))
  }

  claim every i in 0..plan.jobs.size {
    result.first_met[i].is_of(trips, trip => meets_first(trip.ticket, plan, i))
  }

  claim result.disturbed.lost == trips.sum(trip => lost_to_plan(trip, plan))
  claim every i in 0..plan.jobs.size { result.lost_by_job[i] == lost_to_job(trips, plan, i) }

  disturbed_trips = trips.filter(trip => first_job(trip, plan) is not none)
  lost_by_job = losses(disturbed_trips, plan)
  proof losses_of_the_day(trips, plan)
  disturbed = Disturbed(disturbed_trips, lost: lost_by_job.sum())

  first_met = tally.grouped(
    disturbed_trips,
    Filter {},
    plan.jobs.size,
    trip => first_job(trip, plan) else panic("a disturbed trip meets a job"),
  )

  proof jobs_of_the_day(first_met, trips, plan)
  prove every i in 0..plan.jobs.size {
    lost_by_job[i] == lost_to_job(trips, plan, i) and 0 <= lost_by_job[i] <= first_met[i].cents
  } by {
    losses_of_a_job(trips, plan, i)
  }

  prove every i, job in plan.jobs {
    disturbed_trips.count(trip => is_disturbed(trip, job.stretches, plan.period(i)))
      == disturbed_count(trips, job.stretches, job.at(plan.starts[i]))
  } by {
    meetings_are_disturbed(trips, plan, i)
  }

  PlanImpact {
    disturbed,
    meetings: List.filled_by(
      plan.jobs.size,
      i => disturbed_trips.count(
        trip => is_disturbed(trip, plan.jobs[i].stretches, plan.period(i))
      ),
    ),
    first_met,
    lost_by_job,
  }
}

fn losses(trips: [Trip], plan: Plan) -> List<Int> {
  claim result.size == plan.jobs.size
  claim every job in 0..plan.jobs.size { result[job] == lost_to_job(trips, plan, job) }
  claim result.sum() == trips.sum(trip => lost_to_plan(trip, plan))

  var lost = List.filled(plan.jobs.size, 0)
  for done, trip in trips {
    invariant every job in 0..plan.jobs.size { lost[job] == lost_to_job(trips[..done], plan, job) }
    invariant lost.sum() == trips[..done].sum(earlier => lost_to_plan(earlier, plan))

    proof leaves_at_first_job(trip, plan)
    job = first_job(trip, plan) else continue
    lost[job] += loss.of_trip(trip, plan.jobs[job].stretches, plan.period(job))
  }

  lost
}

// The job has that leg of the ticket's route closed, at the time that it would get there.
spec fn blocks(ticket: Ticket, leg: Int, plan: Plan, job: Int) -> Bool {
  require 0 <= leg < ticket.way().size and 0 <= job < plan.jobs.size

  plan.jobs[job].stretches.has(ticket.way()[leg])
    and is_closed_at(plan.period(job), ticket.time_after(leg))
}

// The job blocks some leg, and no job blocks an earlier one.
pub spec fn meets_first(ticket: Ticket, plan: Plan, job: Int) -> Bool {
  opaque

  require 0 <= job < plan.jobs.size

  any leg in 0..ticket.way().size {
    blocks(ticket, leg, plan, job) and every earlier in 0..leg {
      every other in 0..plan.jobs.size { not blocks(ticket, earlier, plan, other) }
    }
  }
}

// The driver has met some job on that leg of the route, or on an earlier one.
spec fn has_left_for_a_job(ticket: Ticket, leg: Int, plan: Plan) -> Bool {
  any i, job in plan.jobs {
    has_left_by(ticket, leg, job.stretches, job.at(plan.starts[i]))
  }
}

spec fn lost_to_plan(trip: Trip, plan: Plan) -> Int {
  opaque

  range_list(0, trip.legs.size)
    .sum(leg => if has_left_for_a_job(trip.ticket, leg, plan) { trip.legs[leg].share } else { 0 })
}

spec fn lost_to_job(trips: [Trip], plan: Plan, job: Int) -> Int {
  require 0 <= job < plan.jobs.size

  trips.sum(trip => if meets_first(trip.ticket, plan, job) { lost_to_plan(trip, plan) } else { 0 })
}

// The position of the job that the trip meets first, or none if it isn't disturbed.
pub fn first_job(trip: Trip, plan: Plan) -> Int? {
  claim (result is not none) == meets_any(trip.ticket, plan.jobs, plan.starts)
  claim if result is some(job) { 0 <= job < plan.jobs.size }

  // So a disturbed trip meets exactly one job first.
  claim every job in 0..plan.jobs.size { meets_first(trip.ticket, plan, job) == (result == job) }

  for driven, leg in trip.legs {
    // Nothing has stopped it so far, so a job that blocks this leg is its first.
    invariant every earlier in 0..driven {
      every other in 0..plan.jobs.size { not blocks(trip.ticket, earlier, plan, other) }
    }

    if plan.job_closing(leg.stretch, leg.reached) is some(job) {
      prove every other in 0..plan.jobs.size {
        blocks(trip.ticket, driven, plan, other) == (other == job)
      }

      return job
    }
  }

  none
}
