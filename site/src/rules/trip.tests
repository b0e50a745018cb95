import ./clock { hour, minute }

fn trip(entry: Junction, exit: Junction, entered: TimeOfDay, seconds: Size, toll: Cents) -> Trip {
  Trip(Ticket { number: 1, vehicle: :car, entry, exit, entered, seconds, toll })
}

test "a toll is shared by distance" {
  // The stretches are 18.4, 22.7 and 14.2 km, so the exact shares are 332.7, 410.5 and 256.8 cents.
  legs = trip(:anchor_bay, :dunmere, 0, hour, toll: 1000).legs
  expect legs.map(leg => (leg.stretch.name, leg.share)) == [("ab", 333), ("bc", 410), ("cd", 257)]
}

test "a single cent goes to one stretch, and a free trip pays none" {
  expect trip(:anchor_bay, :greypass, 0, hour, toll: 1).legs.map(leg => leg.share)
    == [0, 0, 0, 1, 0, 0]
  expect trip(:anchor_bay, :greypass, 0, hour, toll: 0).legs.all(leg => leg.share == 0)
}

test "a trip reaches each stretch after driving the ones before it, even past midnight" {
  // 55.3 km in 55.3 minutes is a kilometer a minute.
  legs = trip(:dunmere, :anchor_bay, 23 * hour + 30 * minute, seconds: 3318, toll: 0).legs
  expect legs.map(leg => "{leg.stretch.name} {clock.text(leg.reached)}-{clock.text(leg.left)}")
    == ["dc 23:30-23:44", "cb 23:44-00:06", "ba 00:06-00:25"]
}

test "a trip doesn't cross the other side of its road, or another branch" {
  to_airport = trip(:dunmere, :jetfield, 0, hour, toll: 500)
  expect Stretch.all.filter(stretch => to_airport.crosses(stretch)) == [:dc, :ch, :hj]
}

test "the legs follow each other from entry to exit" (
  entry: Junction,
  exit: Junction,
  entered: u16,
  seconds: u16,
) {
  if entry == exit { return }
  var time = Int(entered)
  for leg in trip(entry, exit, entered, seconds, toll: 0).legs {
    expect leg.reached == time and leg.left >= time
    time = leg.left
  }

  expect time == Int(entered) + seconds
}

test "a vehicle is on the road from its entry until its exit, even past midnight" {
  // Its legs begin at 23:30:00, 23:44:12 and 00:06:54, and it leaves at 00:25:18.
  late = trip(:dunmere, :anchor_bay, 23 * hour + 30 * minute, seconds: 3318, toll: 0)
  expect late.place_at(F64(23 * hour + 30 * minute - 1)) is none
  expect late.place_at(F64(23 * hour + 30 * minute)) == Place { stretch: :dc, progress: 0.0 }
  expect late.place_at(F64(16 * minute + 6)) == Place { stretch: :ba, progress: 0.5 }
  expect late.place_at(F64(25 * minute + 18)) is none
}

test "a vehicle is at the start of each stretch at the second that it reaches it" (
  entry: Junction,
  exit: Junction,
  entered: TimeOfDay,
  seconds: TimeOfDay,
) {
  if entry == exit { return }
  driven = trip(entry, exit, entered, seconds, toll: 0)
  for leg in driven.legs.filter(leg => leg.left > leg.reached) {
    expect driven.place_at(F64(leg.reached % clock.day))
      == Place { stretch: leg.stretch, progress: 0.0 }
  }
}
