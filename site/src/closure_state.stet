// The closure that the page is asked about. It's of the picked stretches, and counts every trip.
import ./rules/closure { Hours, Period, Forecast, Shift, Slot }
import ./rules/closure_impact { ClosureImpact }
import ./rules/network { Stretch, with_other_sides }
import ./state

pub data Works { hours: Hours = 4, shift: Shift = :any_time, closes_both_sides: Bool = false }

pub var works = Works {}

data Question { closed: List<Stretch>, works: Works, forecast: Forecast }

// A start that's being tried out in place of the best one, and the question that it's an answer to.
pub var tried: Slot? = none
var tried_for: Question? = none

pub live closed = if @works.closes_both_sides {
  with_other_sides(state.picked_stretches)
} else {
  state.picked_stretches
}

pub live forecast = closure.forecast(state.trips, @closed, @works.hours, @works.shift)
live question = Question { closed: @closed, works: @works, forecast: @forecast }
pub live period = Period { slot: @tried else @forecast.best.slot, hours: @works.hours }

pub live impact = ClosureImpact(state.trips, @closed, @period)

// The rules prove that these agree when they're asked the same question. This checks that they are.
tested claim @impact.disturbed.total.trips == @forecast.counts[@period.slot]

pub fn set_works(works: Works) { @works = works }

pub fn try_start(slot: Slot?) {
  @tried = slot
  @tried_for = @question
}

// A new question gets its own best answer, unless it came with a start, as a link's can.
task forget_tried_start {
  restart on @question

  if @tried_for != @question { @tried = none }
}
