// The figures behind the map, the grid and the charts.
import ./clock { is_in_hour }
import ./filter { Filter, Journey, arrival }
import ./network { Junction, Stretch }
import ./trip { Leg, Trip, Vehicle }

pub data Tally { trips: Int = 0, cents: Int = 0 }

// The tally has each trip that belongs in it once, with its whole toll, and has no other.
pub spec fn Tally.is_of(self, trips: [Trip], belongs: fn(Trip) -> Bool) -> Bool {
  @trips == trips.count(belongs)
    and @cents == trips.sum(trip => if belongs(trip) { trip.ticket.toll } else { 0 })
}

// The trips that the filter keeps, and their whole tolls.
pub fn total(trips: [Trip], filter: Filter) -> Tally {
  claim result.trips == trips.count(trip => filter.keeps(trip))
  claim result.cents == kept_tolls(trips, filter)

  var sum = Tally {}
  for trip in trips {
    if not filter.keeps(trip) { continue }
    sum.trips += 1
    sum.cents += trip.ticket.toll
  }

  sum
}

spec fn kept_tolls(trips: [Trip], filter: Filter) -> Int {
  trips.sum(trip => if filter.keeps(trip) { trip.ticket.toll } else { 0 })
}

// For each of `Stretch.all`, the kept trips that cross it and its shares of their tolls.
pub fn by_stretch(trips: [Trip], filter: Filter) -> List<Tally> {
  claim result.size == Stretch.all.size
  claim every stretch: Stretch { result[Int(stretch)].cents == shares(trips, filter, stretch) }

  // A stretch counts each kept trip whose route has it, in that direction.
  claim every stretch: Stretch {
    result[Int(stretch)].trips
      == trips.count(trip => filter.keeps(trip) and trip.ticket.way().has(stretch))
  }

  // Between them, the stretches get every cent that those trips paid, and no more.
  claim result.sum(tally => tally.cents) == kept_tolls(trips, filter)

  // The loop counts legs, and the claim counts trips.
  prove every stretch: Stretch {
    crossings(trips, filter, stretch)
      == trips.count(trip => filter.keeps(trip) and trip.ticket.way().has(stretch))
  } by {
    crossings_are_trips(trips, filter, stretch)
  }

  var tallies = List.filled(Stretch.all.size, Tally {})
  for done, trip in trips {
    invariant every stretch: Stretch {
      tallies[Int(stretch)].trips == crossings(trips[..done], filter, stretch)
        and tallies[Int(stretch)].cents == shares(trips[..done], filter, stretch)
    }

    // Each trip's shares add up to its toll, so no cent is lost from one trip to the next.
    invariant tallies.sum(tally => tally.cents) == kept_tolls(trips[..done], filter)

    if not filter.keeps(trip) { continue }
    spec before = tallies
    for driven, leg in trip.legs {
      invariant every stretch: Stretch {
        (now, was) = (tallies[Int(stretch)], before[Int(stretch)])
        now.trips == was.trips + trip.legs[..driven].count(it => it.stretch == stretch)
          and now.cents == was.cents + share_of(trip.legs[..driven], stretch)
      }

      invariant tallies.sum(tally => tally.cents)
        == kept_tolls(trips[..done], filter) + trip.legs[..driven].sum(earlier => earlier.share)

      edit tally = tallies[Int(leg.stretch)]
      tally.trips += 1
      tally.cents += leg.share
    }
  }

  tallies
}

spec fn crossings(trips: [Trip], filter: Filter, stretch: Stretch) -> Int {
  trips.sum(trip => if filter.keeps(trip) {
    trip.legs.count(leg => leg.stretch == stretch)
  } else {
    0
  })
}

// No route has a stretch twice, so counting legs is the same as counting trips.
proof fn crossings_are_trips(trips: [Trip], filter: Filter, stretch: Stretch) {
  claim crossings(trips, filter, stretch)
    == trips.count(trip => filter.keeps(trip) and trip.ticket.way().has(stretch))

  prove every trip in trips {
    trip.legs.count(leg => leg.stretch == stretch) == Int(trip.ticket.way().has(stretch))
  } by {
    crosses_once(trip.legs, stretch)
  }
}

proof fn crosses_once(legs: [Leg], stretch: Stretch) {
  require legs.all_distinct(leg => leg.stretch)
  claim legs.count(leg => leg.stretch == stretch) == Int(legs.any(leg => leg.stretch == stretch))
}

spec fn shares(trips: [Trip], filter: Filter, stretch: Stretch) -> Int {
  trips.sum(trip => if filter.keeps(trip) { share_of(trip.legs, stretch) } else { 0 })
}

spec fn share_of(legs: [Leg], stretch: Stretch) -> Int {
  legs.sum(leg => if leg.stretch == stretch { leg.share } else { 0 })
}

// The meters that were driven in all, given what `by_stretch` found.
pub fn distance(tallies: [Tally]) -> Int {
  Stretch.all.sum(stretch => tallies[Int(stretch)].trips * stretch.meters)
}

// Each chart leaves out its own part of the filter, so that it still shows what else could be
// picked.

pub fn by_hour(trips: [Trip], filter: Filter) -> List<Tally> {
  claim result.size == 24
  claim every hour in 0..24 {
    result[hour].is_of(
      trips,
      trip => Filter { ..filter, hours: [] }.keeps(trip)
        and is_in_hour(arrival(trip.ticket, filter.stretches), hour),
    )
  }

  grouped(trips, Filter { ..filter, hours: [] }, 24, trip => filter.hour_of(trip))
}

pub fn by_entry_hour(trips: [Trip], filter: Filter) -> List<Tally> {
  claim result.size == 24
  claim every hour in 0..24 {
    result[hour].is_of(
      trips,
      trip => Filter { ..filter, hours: [] }.keeps(trip) and is_in_hour(trip.ticket.entered, hour),
    )
  }

  grouped(trips, Filter { ..filter, hours: [] }, 24, trip => clock.hour_of(trip.ticket.entered))
}

pub fn by_vehicle(trips: [Trip], filter: Filter) -> List<Tally> {
  spec others = Filter { ..filter, vehicles: [] }
  claim result.size == Vehicle.all.size
  claim every vehicle: Vehicle {
    result[Int(vehicle)].is_of(trips, trip => others.keeps(trip) and trip.ticket.vehicle == vehicle)
  }

  claim is_split(result, trips, others)

  grouped(
    trips,
    Filter { ..filter, vehicles: [] },
    Vehicle.all.size,
    trip => Int(trip.ticket.vehicle),
  )
}

// Look a journey up in the result with `grid_index`.
pub fn by_journey(trips: [Trip], filter: Filter) -> List<Tally> {
  spec others = Filter { ..filter, journey: none }
  claim result.size == Junction.all.size * Junction.all.size
  claim every journey: Journey {
    result[grid_index(journey)].is_of(
      trips,
      trip => others.keeps(trip)
        and trip.ticket.entry == journey.entry
        and trip.ticket.exit == journey.exit,
    )
  }

  claim is_split(result, trips, others)

  grouped(
    trips,
    Filter { ..filter, journey: none },
    Junction.all.size * Junction.all.size,
    trip => {
      grid_index(Journey { entry: trip.ticket.entry, exit: trip.ticket.exit })
    },
  )
}

pub fn grid_index(journey: Journey) -> Int {
  Int(journey.entry) * Junction.all.size + Int(journey.exit)
}

// The journeys that tie for the most kept trips, and how many each has.
pub fn busiest_journeys(trips: [Trip], filter: Filter) -> (List<Journey>, Int) {
  claim every journey: Journey {
    count = trips.count(trip => Filter { ..filter, journey }.keeps(trip))
    count <= result.1 and result.0.has(journey) == (count == result.1)
  }

  claim not result.0.is_empty()

  tallies = by_journey(trips, filter)
  most = tallies.map(tally => tally.trips).max() else 0
  journeys = all_journeys()
  prove every i, journey in journeys { tallies[grid_index(journey)] == tallies[i] }
  (journeys.filter(journey => tallies[grid_index(journey)].trips == most), most)
}

// One for each cell of the grid, in the grid's order.
fn all_journeys() -> List<Journey> {
  claim result.size == Junction.all.size * Junction.all.size
  claim every i, journey in result { grid_index(journey) == i }
  claim every journey: Journey { result[grid_index(journey)] == journey }

  side = Junction.all.size
  List.filled_by(side * side, i => Journey {
    entry: Junction.all[i / side],
    exit: Junction.all[i % side],
  })
}

// Between them, the parts have all the kept trips and all their tolls, and no more.
pub spec fn is_split(parts: [Tally], trips: [Trip], filter: Filter) -> Bool {
  parts.sum(part => part.trips) == trips.count(trip => filter.keeps(trip))
    and parts.sum(part => part.cents) == kept_tolls(trips, filter)
}

pub fn grouped(
  trips: [Trip],
  filter: Filter,
  groups: Size,
  group_of: fn(Trip) -> Int,
) -> List<Tally> {
  // Each kept trip is in exactly one group.
  claim result.size == groups
  claim every group in 0..groups {
    result[group].is_of(trips, trip => filter.keeps(trip) and group_of(trip) == group)
  }

  claim is_split(result, trips, filter)

  var tallies = List.filled(groups, Tally {})
  for trip in trips {
    if not filter.keeps(trip) { continue }
    edit tally = tallies[group_of(trip)]
    tally.trips += 1
    tally.cents += trip.ticket.toll
  }

  tallies
}
