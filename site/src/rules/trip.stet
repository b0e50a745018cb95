// From what the toll booths know about a trip, works out where it was when, and what it paid for
// each stretch.
import ./clock { TimeOfDay }
import ./network { Junction, Stretch, route }

pub table Vehicle | title: Str   | plural: Str {
  car             | "Car"        | "Cars"
  van             | "Van"        | "Vans"
  truck           | "Truck"      | "Trucks"
  coach           | "Coach"      | "Coaches"
  motorcycle      | "Motorcycle" | "Motorcycles"
}

pub type Cents = Int where it >= 0

// Money as a file has it.
pub type Euros = Decimal(2)

// All that the operator knows about a trip. It was on the motorway for `seconds`.
pub data Ticket {
  number: Int,
  vehicle: Vehicle,
  entry: Junction,
  exit: Junction,
  entered: TimeOfDay,
  seconds: Size,
  toll: Cents,
} where entry != exit

// The part of a trip that's on one stretch. Its times are after `clock.day` once midnight has
// passed.
pub data Leg { stretch: Stretch, reached: Int, left: Int, share: Int }

pub type Trip { pub readonly ticket: Ticket, pub readonly legs: List<Leg> }
  // A trip is on the stretches of its route, in its own direction, and on no others.
  claim @legs.map(leg => leg.stretch) == route(@ticket.entry, @ticket.exit)
  // Its shares add up to its toll, to the cent.
  claim @legs.sum(leg => leg.share) == @ticket.toll
  claim is_shared_by_distance(@ticket, @legs)
  // Its times follow from its ticket alone, so other rules can be stated without its legs.
  claim every i, leg in @legs {
    leg.reached == @ticket.time_after(i) and leg.left == @ticket.time_after(i + 1)
  }

// The stretches that the ticket's vehicle drove, in order.
pub spec fn Ticket.way(self) -> [Stretch] { route(@entry, @exit) }

// When the vehicle has driven the first `count` stretches of its way, to the nearest second.
pub spec fn Ticket.time_after(self, count: Int) -> Int {
  require 0 <= count <= @way().size

  spec whole = meters_in(@way())
  spec driven = meters_in(@way()[..count])

  // That's within half a second of a steady speed, and never before its entry or after its exit.
  claim -whole < 2 * ((result - @entered) * whole - @seconds * driven) <= whole
  claim @entered <= result <= @entered + @seconds

  @entered + nearest(@seconds * meters_in(@way()[..count]), meters_in(@way()))
}

// The whole number that's nearest to a fraction. A half goes up.
spec fn nearest(top: Int, bottom: Int) -> Int {
  require top >= 0 and bottom > 0

  (2 * top + bottom) / (2 * bottom)
}

// The claims measure a way for themselves, so that a slip in `length` can't change them too.
spec fn meters_in(way: [Stretch]) -> Int { way.sum(stretch => Int(stretch.meters)) }

// No share is negative, or is as much as a cent away from its exact part of the toll.
spec fn is_shared_by_distance(ticket: Ticket, legs: [Leg]) -> Bool {
  whole = meters_in(ticket.way())
  every leg in legs {
    leg.share >= 0 and -whole < leg.share * whole - ticket.toll * leg.stretch.meters < whole
  }
}

// Rounding the running total, and not each share, is what keeps a cent from being lost or made up.
pub fn Trip.new(ticket: Ticket) -> Trip {
  claim result.ticket == ticket

  way = route(ticket.entry, ticket.exit)
  whole = length(way)
  var legs = List<Leg>(), driven = 0, paid = 0
  for i, stretch in way {
    invariant driven == length(way[..i]) and paid == legs.sum(leg => leg.share)
    invariant -whole < 2 * (paid * whole - ticket.toll * driven) <= whole

    reached = ticket.entered + portion(ticket.seconds, driven, whole)
    driven += stretch.meters
    left = ticket.entered + portion(ticket.seconds, driven, whole)
    share = portion(ticket.toll, driven, whole) - paid
    paid += share
    legs.push(Leg { stretch, reached, left, share })
  }

  Trip { ticket, legs }
}

pub fn length(way: [Stretch]) -> Int { way.sum(stretch => Int(stretch.meters)) }

// What's `part` out of `whole` of the amount, to the nearest whole number.
fn portion(amount: Int, part: Int, whole: Int) -> Int {
  require amount >= 0 and part >= 0 and whole > 0
  claim result >= 0 and -whole < 2 * (result * whole - amount * part) <= whole

  (2 * amount * part + whole) / (2 * whole)
}

pub fn Trip.meters(self) -> Int { @legs.sum(leg => Int(leg.stretch.meters)) }

pub fn Trip.crosses(self, stretch: Stretch) -> Bool {
  claim result == route(@ticket.entry, @ticket.exit).has(stretch)

  @legs.any(leg => leg.stretch == stretch)
}

// `progress` is how far along the stretch a vehicle is, from 0 to 1.
pub data Place { stretch: Stretch, progress: F64 }

// Where the vehicle is at a time of day, which has fractions of a second so that it moves smoothly.
pub fn Trip.place_at(self, time_of_day: F64) -> Place? {
  now = if time_of_day < F64(@ticket.entered) { time_of_day + F64(clock.day) } else { time_of_day }
  leg = try @legs.first_where(leg => now < F64(leg.left))
  Place { stretch: leg.stretch, progress: (now - F64(leg.reached)) / F64(leg.left - leg.reached) }
}
