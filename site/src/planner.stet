// The closure that's being planned. It's of the picked stretches, and counts every trip of the day.
import ./rules/closure { Hours, Period, Shift, Slot }
import ./rules/disturbance { Disturbance }
import ./rules/network { with_other_sides }
import ./state

pub data Works { hours: Hours = 4, shift: Shift = :any_time, closes_both_sides: Bool = false }

pub var works = Works {}

// A start that's being tried out in place of the best one.
var tried: Slot? = none

pub live closed = if @works.closes_both_sides {
  with_other_sides(state.picked_stretches)
} else {
  state.picked_stretches
}

pub live plan = closure.plan(state.trips, @closed, @works.hours, @works.shift)
pub live period = Period { slot: @tried else @plan.best.slot, hours: @works.hours }

pub live disturbance = Disturbance(state.trips, @closed, @period)

// The rules prove that these agree when they're asked the same question. This checks that they are.
tested claim @disturbance.total.trips == @plan.disturbed[@period.slot]

// Whether the page is showing a closure, and not the kept trips.
pub live is_showing = state.topic == :closure and not @closed.is_empty()

pub fn set_works(works: Works) { @works = works }

pub fn try_start(slot: Slot?) { @tried = slot }

// A new question gets its own best answer.
task forget_tried_start {
  restart on @closed, @works, @plan

  @tried = none
}
