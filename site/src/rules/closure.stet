// Finds when to close some stretches so that the fewest trips are disturbed.
import ./clock { TimeOfDay, day, hour, minute }
import ./network { Stretch }
import ./trip { Ticket, Trip }

// A closure can start at any quarter of an hour. Those are its slots.
pub const slot_length = 15 * minute
pub const slot_count = day / slot_length
pub const most_hours = 10

pub type Slot = Int where 0 <= it < slot_count
pub type Hours = Int where 1 <= it <= most_hours

// The best start is the best of every Slot, which is only worth having if none is left out.
claim every quarter in 0..24 * 4 { Slot.of(quarter) is not none }

// A time of day when stretches are closed. It may run past midnight.
pub data Period { slot: Slot, hours: Hours }

pub fn Period.start(self) -> TimeOfDay {
  claim result == @slot * 900

  @slot * slot_length
}

pub fn Period.end(self) -> Int {
  claim result == @slot * 900 + @hours * 3600

  @start() + @hours * hour
}

pub fn Period.text(self) -> Text { "{clock.text(@start())}–{clock.text(@end())}" }

// A vehicle that arrives just as the road closes is stopped, and one that arrives as it opens
// isn't.
pub fn Period.holds(self, time: Int) -> Bool {
  claim result == is_closed_at(self, time)

  clock.time_of_day(clock.time_of_day(time) - @start()) < @hours * hour
}

// One may start just as the other ends.
pub fn Period.overlaps(self, other: Period) -> Bool {
  claim result == any time in 0..86_400 { is_closed_at(self, time) and is_closed_at(other, time) }

  @holds(other.start()) or other.holds(@start())
}

// The road is closed by today's closure, or by what's left of yesterday's.
pub spec fn is_closed_at(period: Period, time: Int) -> Bool {
  now = time.floor_mod(86_400)
  period.start() <= now < period.end() or now + 86_400 < period.end()
}

// When the crew can work. A closure has to begin and end within the shift, so `any_time` lasts
// two days, to leave room for one that starts late.
pub table Shift | title: Str     | phrase: Str     | from: Int | hours: Int {
  any_time      | "Any time"     | ""              | 0         | 48
  night         | "Night, 20–06" | " of the night" | 20        | 10
  daylight      | "Day, 07–19"   | " of the day"   | 7         | 12
}

pub fn Shift.allows(self, period: Period) -> Bool {
  claim match self {
    :any_time => result
    :night => result
      == (period.end() <= 6 * hour or (period.start() >= 20 * hour and period.end() <= 30 * hour))
    :daylight => result == (period.start() >= 7 * hour and period.end() <= 19 * hour)
  }

  clock.time_of_day(period.start() - @from * hour) + period.hours * hour <= @hours * hour
}

// The start that's so many quarter hours into the shift.
pub fn Shift.slot_after(self, steps: Slot) -> Slot {
  claim every slot: Slot { (result == slot) == (@steps_to(slot) == steps) }

  (@from * hour / slot_length + steps) % slot_count
}

pub spec fn Shift.steps_to(self, slot: Slot) -> Int { (slot - @from * 4).floor_mod(96) }

// What it means to be disturbed, going only by the ticket: some stretch of its route is closed, in
// its own direction, at the time that it would get there.
pub spec fn finds_closed(ticket: Ticket, closed: [Stretch], period: Period) -> Bool {
  opaque

  any i, stretch in ticket.way() {
    closed.has(stretch) and is_closed_at(period, ticket.time_after(i))
  }
}

pub fn is_disturbed(trip: Trip, closed: [Stretch], period: Period) -> Bool {
  claim result == finds_closed(trip.ticket, closed, period)

  // A trip that's off the motorway for all of the closure, or that never comes that way, is safe.
  spec ticket = trip.ticket
  claim if result {
    any time in ticket.entered..=ticket.entered + ticket.seconds { is_closed_at(period, time) }
  }

  claim if result {
    any stretch in closed { ticket.way().has(stretch) }
  }

  trip.legs.any(leg => closed.has(leg.stretch) and period.holds(leg.reached))
}

// This counts trips and not crossings, so a trip that meets two closed stretches counts once.
pub spec fn disturbed_count(trips: [Trip], closed: [Stretch], period: Period) -> Int {
  trips.count(trip => finds_closed(trip.ticket, closed, period))
}

// For one closure, the number of trips that it would disturb from each slot, and its best hours.
pub data Forecast { counts: List<Int>, best: Period }

pub fn forecast(trips: [Trip], closed: [Stretch], hours: Hours, shift: Shift) -> Forecast {
  claim result.counts.size == slot_count
  claim every slot: Slot {
    result.counts[slot] == disturbed_count(trips, closed, Period { slot, hours })
  }

  // No other closure of that length in the shift would disturb fewer trips.
  claim result.best.hours == hours and shift.allows(result.best)
  claim every slot: Slot {
    if shift.allows(Period { slot, hours }) {
      result.counts[result.best.slot] <= result.counts[slot]
    }
  }

  claim wins_ties(result.best, result.counts, shift)

  // A trip is never counted twice, or for a stretch that it doesn't cross.
  claim every count in result.counts {
    count <= trips.count(trip => closed.any(stretch => trip.crosses(stretch)))
  }

  var disturbed = List.filled(slot_count, 0)
  for trip in trips {
    arrivals = arrivals_at(trip, closed)
    if not arrivals.is_empty() { count_once(edit disturbed, arrivals, hours) }
  }

  // Only a trip that crosses a closed stretch can find one closed.
  prove every slot: Slot {
    every trip in trips {
      if is_disturbed(trip, closed, Period { slot, hours }) {
        closed.any(stretch => trip.crosses(stretch))
      }
    }
  }

  Forecast { best: quietest(disturbed, hours, shift), counts: disturbed }
}

// The times at which the trip reaches any of the stretches.
pub fn arrivals_at(trip: Trip, closed: [Stretch]) -> List<Int> {
  claim every period: Period {
    result.any(time => period.holds(time)) == is_disturbed(trip, closed, period)
  }

  var arrivals = List<Int>()
  for leg in trip.legs {
    if closed.has(leg.stretch) { arrivals.push(leg.reached) }
  }

  arrivals
}

// Adds one trip to each closure that would catch it at any of its arrivals.
fn count_once(edit disturbed: List<Int>, arrivals: [Int], hours: Hours) {
  require disturbed.size == slot_count
  claim disturbed.size == slot_count
  claim every slot: Slot {
    disturbed[slot]
      == (old disturbed)[slot]
        + if arrivals.any(time => Period { slot, hours }.holds(time)) { 1 } else { 0 }
  }

  for slot in 0..slot_count {
    period = Period { slot, hours }
    if arrivals.any(time => period.holds(time)) { disturbed[slot] += 1 }
  }
}

// Whether one closure starts before another in the shift. A night's evening comes before its
// morning, and the other shifts go by the clock.
pub spec fn is_earlier(first: Period, second: Period, shift: Shift) -> Bool {
  if shift == :night and (first.start() >= 20 * 3600) != (second.start() >= 20 * 3600) {
    first.start() >= 20 * 3600
  } else {
    first.start() < second.start()
  }
}

// No start that's earlier in the shift is as good, which leaves the crew the most time to overrun.
spec fn wins_ties(best: Period, counts: [Int], shift: Shift) -> Bool {
  require counts.size == slot_count

  every slot: Slot {
    rival = Period { slot, hours: best.hours }
    if shift.allows(rival) and is_earlier(rival, best, shift) { counts[slot] > counts[best.slot] }
  }
}

fn quietest(disturbed: [Int], hours: Hours, shift: Shift) -> Period {
  require disturbed.size == slot_count
  claim result.hours == hours and shift.allows(result)
  claim every slot: Slot {
    if shift.allows(Period { slot, hours }) { disturbed[result.slot] <= disturbed[slot] }
  }

  claim wins_ties(result, disturbed, shift)

  first = shift.from * hour / slot_length
  var best = Period { slot: first, hours }
  for step in 0..slot_count {
    invariant shift.allows(best) and (best.slot - first).floor_mod(slot_count) <= step
    invariant every seen: Slot {
      rival = Period { slot: seen, hours }
      if (seen - first).floor_mod(slot_count) < step and shift.allows(rival) {
        disturbed[best.slot] < disturbed[seen]
          or (disturbed[best.slot] == disturbed[seen] and not is_earlier(rival, best, shift))
      }
    }

    slot = (first + step) % slot_count
    period = Period { slot, hours }
    if shift.allows(period) and disturbed[slot] < disturbed[best.slot] { best = period }
  }

  best
}

// The closure that someone would pick who forgot that trips take time to reach the stretches.
pub fn best_by_entry_times(trips: [Trip], closed: [Stretch], hours: Hours, shift: Shift) -> Period {
  claim result.hours == hours and shift.allows(result)
  claim every slot: Slot {
    other = Period { slot, hours }
    if shift.allows(other) {
      entering_count(trips, closed, result) <= entering_count(trips, closed, other)
    }
  }

  claim every slot: Slot {
    other = Period { slot, hours }
    if shift.allows(other) and is_earlier(other, result, shift) {
      entering_count(trips, closed, result) < entering_count(trips, closed, other)
    }
  }

  var entering = List.filled(slot_count, 0)
  for done, trip in trips {
    invariant every slot: Slot {
      entering[slot] == entering_count(trips[..done], closed, Period { slot, hours })
    }

    if closed.any(stretch => trip.crosses(stretch)) {
      count_once(edit entering, [trip.ticket.entered], hours)
    }
  }

  quietest(entering, hours, shift)
}

// The trips that enter during the period, on their way to any of the stretches.
spec fn entering_count(trips: [Trip], closed: [Stretch], period: Period) -> Int {
  trips.count(
    trip => closed.any(stretch => trip.crosses(stretch))
      and is_closed_at(period, trip.ticket.entered)
  )
}
