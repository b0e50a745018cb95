// Who's disturbed, in the figures that one closure and the plan both have.
import ./filter { Filter }
import ./network { Stretch }
import ./tally { Tally }
import ./trip { Trip, Vehicle }

// `lost` is the part of these trips' tolls that's lost, in cents.
pub type Disturbed {
  pub readonly total: Tally,
  pub readonly by_vehicle: List<Tally>,
  pub readonly by_stretch: List<Tally>,
  pub readonly lost: Int,
}
  claim @by_vehicle.size == Vehicle.all.size and @by_stretch.size == Stretch.all.size
  // However the trips are broken down, they add up to the same total.
  claim @by_vehicle.sum(part => part.trips) == @total.trips
  claim @by_vehicle.sum(part => part.cents) == @total.cents
  claim @by_stretch.sum(part => part.cents) == @total.cents
  // No more is lost than the disturbed trips pay.
  claim 0 <= @lost <= @total.cents

// The total has each of these trips once, and each class and each arrow has just its own of them.
pub spec fn Disturbed.is_of(self, trips: [Trip]) -> Bool {
  has_classes = every vehicle: Vehicle {
    @by_vehicle[Int(vehicle)].is_of(trips, trip => trip.ticket.vehicle == vehicle)
  }

  has_arrows = every stretch: Stretch {
    @by_stretch[Int(stretch)].trips == trips.count(trip => trip.ticket.way().has(stretch))
  }

  @total.is_of(trips, _ => true) and has_classes and has_arrows
}

// It's given just the disturbed trips, since its callers need that list for their own figures too.
pub fn Disturbed.new(trips: [Trip], lost: Int) -> Disturbed {
  proved require 0 <= lost <= trips.sum(trip => trip.ticket.toll)
  claim result.is_of(trips) and result.lost == lost

  Disturbed {
    total: tally.total(trips, Filter {}),
    by_vehicle: tally.by_vehicle(trips, Filter {}),
    by_stretch: tally.by_stretch(trips, Filter {}),
    lost,
  }
}
