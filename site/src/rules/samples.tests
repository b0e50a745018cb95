// A few trips that are small enough to work out by hand. Each drives a kilometer a minute, and pays
// ten cents a kilometer.
import ./clock { hour, minute }
import ./network { Junction, route }
import ./trip { Ticket, Trip, Vehicle }

pub fn steady_trip(vehicle: Vehicle, entry: Junction, exit: Junction, at: (Int, Int)) -> Trip {
  meters = route(entry, exit).sum(stretch => Int(stretch.meters))
  entered = at.0 * hour + at.1 * minute
  Trip(Ticket {
    number: 1,
    vehicle,
    entry,
    exit,
    entered,
    seconds: meters * 60 / 1000,
    toll: meters / 100,
  })
}

pub fn five_trips() -> List<Trip> {
  [
    // It reaches cd at 08:11 and de at 08:25.
    steady_trip(:truck, :anchor_bay, :eastgate, at: (7, 30)),
    steady_trip(:car, :crowfoot, :dunmere, at: (7, 50)),
    steady_trip(:car, :dunmere, :crowfoot, at: (8, 0)),
    // It reaches cd at 00:14 and de at 00:28.
    steady_trip(:coach, :jetfield, :eastgate, at: (23, 45)),
    steady_trip(:car, :dunmere, :foxhollow, at: (12, 0)),
  ]
}

// This is spelled out, and not taken from the code, so that a slip in the code's columns shows.
pub const first_row = "vehicle,entry,exit,entered,left,toll"

pub fn trip_file(rows: Str) -> Text { "{first_row}\n{rows}" }
