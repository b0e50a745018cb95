// A slow, plain model of the page, written from README.md. It uses none of the page's rules, and
// has its own map of the motorway. A stretch is two letters, such as "cd", and a junction is one.
import random { Rng }

pub const junctions = "abcdefghijklm"
pub const classes: List<Text> = ["car", "van", "truck", "coach", "motorcycle"]

// The next junction on the way to Anchor Bay, and how far off it is, in hundreds of meters.
table toward_port(junction: Str) -> (Str, Int)? {
  "b"  => ("a", 184)
  "c"  => ("b", 227)
  "d"  => ("c", 142)
  "e"  => ("d", 116)
  "f"  => ("e", 263)
  "g"  => ("f", 315)
  "h"  => ("c", 169)
  "i"  => ("h", 241)
  "j"  => ("h", 128)
  "k"  => ("e", 153)
  "l"  => ("k", 97)
  "m"  => ("k", 196)
  else => none
}

fn way_to_port(junction: Str) -> List<(Text, Int)> {
  (next, length) = toward_port(junction) else return []
  [("{junction}{next}", length)] + way_to_port(next)
}

pub fn reversed(stretch: Str) -> Text { "{stretch[1..]}{stretch[..1]}" }

// Drive toward the port until the two ways meet, and then back out along the other.
fn way(entry: Str, exit: Str) -> List<(Text, Int)> {
  (inward, outward) = (way_to_port(entry), way_to_port(exit))
  inward.filter(road => not outward.has(road))
    + outward
      .filter(road => not inward.has(road))
      .reversed()
      .map(road => (reversed(road.0), road.1))
}

pub data Crossing { stretch: Text, time: Int, cents: Int }

pub data Drive {
  number: Int,
  class: Text,
  entry: Text,
  exit: Text,
  entered: Int,
  left: Int,
  toll: Int,
  crossings: List<Crossing>,
}

// Half of the trips enter within a second of a quarter hour, where a closure starts or ends. Some
// drive at 300 km/h, and some take hours. A toll is a rate by distance, so its shares are exact.
pub fn random_drive(edit rng: Rng, number: Int) -> Drive {
  from = rng.below(13)
  to = (from + 1 + rng.below(12)) % 13
  (entry, exit) = (junctions[from..from + 1], junctions[to..to + 1])
  entered = if rng.below(2) == 0 {
    rng.below(86_400)
  } else {
    (rng.below(96) * 900 + 86_399 + rng.below(3)) % 86_400
  }

  roads = way(entry, exit)
  whole = roads.sum(road => road.1)
  fastest = (whole * 12).ceil_div(10)
  seconds = match rng.below(8) {
    0 => fastest
    1 => 43_200 - rng.below(2) * rng.below(36_000)
    else => fastest + rng.below(7200)
  }

  rate = rng.below(4)
  crossings = List.filled_by(roads.size, i => {
    driven = roads[..i].sum(road => road.1)
    delay = (F64(seconds * driven) / F64(whole)).round().to_int_clamped(0, 86_400)
    Crossing { stretch: roads[i].0, time: (entered + delay) % 86_400, cents: rate * roads[i].1 }
  })

  Drive {
    number,
    class: classes[rng.below(5)],
    entry,
    exit,
    entered,
    left: entered + seconds,
    toll: rate * whole,
    crossings,
  }
}

pub fn time_text(time: Int) -> Text {
  "{(time / 3600 % 24).zero_pad(2)}:{(time / 60 % 60).zero_pad(2)}"
}

pub fn file_of(drives: [Drive]) -> Text {
  var file = "vehicle,entry,exit,entered,left,toll\n"
  for drive in drives {
    times = [drive.entered, drive.left].map(time => "{time_text(time)}:{(time % 60).zero_pad(2)}")
    toll = "{drive.toll / 100}.{(drive.toll % 100).zero_pad(2)}"
    file.add("{drive.class},{drive.entry},{drive.exit},{times.join(",")},{toll}\n")
  }

  file
}

pub fn Drive.crosses(self, stretch: Str) -> Bool { @crossings.any(it => it.stretch == stretch) }

pub fn Drive.journey(self) -> Text { "{@entry}-{@exit}".upper_ascii() }

pub fn Drive.is_on_road(self, time: Int) -> Bool {
  @entered <= time < @left or time + 86_400 < @left
}

// The same trip, if it reached every stretch as soon as it entered.
pub fn Drive.without_travel_time(self) -> Drive {
  Drive { ..self, crossings: @crossings.map(it => Crossing { ..it, time: @entered }) }
}

pub data Picks {
  stretches: List<Text> = [],
  journey: Text? = none,
  classes: List<Text> = [],
  hours: List<Int> = [],
}

pub fn Picks.hour_of(self, drive: Drive) -> Int {
  for crossing in drive.crossings {
    if @stretches.has(crossing.stretch) { return crossing.time / 3600 }
  }

  drive.entered / 3600
}

pub fn Picks.kept(self, drives: [Drive]) -> List<Drive> {
  drives
    .filter(drive => @stretches.all(stretch => drive.crosses(stretch)))
    .filter(drive => @journey is none or @journey == drive.journey())
    .filter(drive => @classes.is_empty() or @classes.has(drive.class))
    .filter(drive => @hours.is_empty() or @hours.has(@hour_of(drive)))
}

// Times are in quarter hours from here on.

pub fn stopped(drives: [Drive], closed: [Text], start: Int, hours: Int) -> List<Drive> {
  quarters = List.filled_by(hours * 4, i => (start + i) % 96)
  drives.filter(
    drive => drive.crossings.any(it => closed.has(it.stretch) and quarters.has(it.time / 900))
  )
}

// The driver pays for each stretch until one is closed, and the rest of the toll is lost.
fn Drive.lost(self, is_closed: fn(Crossing) -> Bool) -> Int {
  var unpaid = @toll
  for crossing in @crossings {
    if is_closed(crossing) { break }
    unpaid -= crossing.cents
  }

  unpaid
}

pub fn lost(drives: [Drive], closed: [Text], start: Int, hours: Int) -> Int {
  quarters = List.filled_by(hours * 4, i => (start + i) % 96)
  drives.sum(drive => drive.lost(it => closed.has(it.stretch) and quarters.has(it.time / 900)))
}

// The starts that fit a shift, with those that win a tie first.
pub fn starts(shift: Str, hours: Int) -> List<Int> {
  (from, to) = match shift {
    "Night, 20–06" => (20, 30)
    "Day, 07–19" => (7, 19)
    else => return List.filled_by(96, start => start)
  }

  List.filled_by((to - from - hours) * 4 + 1, i => (from * 4 + i) % 96)
}

pub fn best_start(drives: [Drive], closed: [Text], shift: Str, hours: Int) -> Int {
  fitting = starts(shift, hours)
  counts = fitting.map(start => stopped(drives, closed, start, hours).size)
  fitting[counts.find(counts.min() else 0) else 0]
}

expect way("m", "j").map(road => road.0) == ["mk", "ke", "ed", "dc", "ch", "hj"]
expect starts("Night, 20–06", 9) == [80, 81, 82, 83, 84]

// The plan, from here on.

pub data Job { stretches: List<Text>, crew: Int, hours: Int, shift: Text, pin: Int? = none }

fn Job.quarters(self, start: Int) -> List<Int> { List.filled_by(@hours * 4, i => (start + i) % 96) }

fn Job.closes(self, start: Int, crossing: Crossing) -> Bool {
  @stretches.has(crossing.stretch) and @quarters(start).has(crossing.time / 900)
}

// The position of the first job that the trip meets along its route.
pub fn Drive.first_job(self, jobs: [Job], starts: [Int]) -> Int? {
  for crossing in @crossings {
    for i, job in jobs {
      if job.closes(starts[i], crossing) { return i }
    }
  }

  none
}

pub fn lost_to_plan(drives: [Drive], jobs: [Job], starts: [Int]) -> Int {
  drives.sum(drive => drive.lost(crossing => {
    List.filled_by(jobs.size, i => jobs[i].closes(starts[i], crossing)).has(true)
  }))
}

// All the allowed starts, with those that win a tie first.
fn allowed_starts(jobs: [Job]) -> List<List<Int>> {
  job = jobs.last() else return [[]]
  earlier = jobs[..jobs.size - 1]
  choices = starts(job.shift, job.hours).filter(start => job.pin is none or job.pin == start)
  var all = List<List<Int>>()
  for chosen in allowed_starts(earlier) {
    var busy = List<Int>()
    for i, other in earlier {
      if other.crew == job.crew or other.stretches.any(it => job.stretches.has(it)) {
        busy.extend(other.quarters(chosen[i]))
      }
    }

    for start in choices {
      if not job.quarters(start).any(it => busy.has(it)) { all.push(chosen + [start]) }
    }
  }

  all
}

// This is none if the jobs would be refused.
pub fn best_starts(drives: [Drive], jobs: [Job]) -> List<Int>? {
  if jobs.size > 8 or jobs.count(job => job.pin is none) > 3 { return none }

  // For each job and start, whether each trip would meet it.
  meets = jobs.map(job => List.filled_by(96, start => {
    drives.map(drive => drive.crossings.any(it => job.closes(start, it)))
  }))

  var best: List<Int>? = none, fewest = drives.size + 1
  for starts in allowed_starts(jobs) {
    var is_met = List.filled(drives.size, false)
    for i, start in starts {
      for trip, does_meet in meets[i][start] {
        if does_meet { is_met[trip] = true }
      }
    }

    if is_met.count(it => it) < fewest {
      fewest = is_met.count(it => it)
      best = starts
    }
  }

  best
}

// Its stretches are among those that one of the trips drives, so that jobs often share trips.
pub fn random_job(edit rng: Rng, drives: [Drive]) -> Job {
  crossings = drives[rng.below(min(drives.size, 6))].crossings
  var stretches = Set<Text>()
  for _ in 0..=rng.below(3) { stretches.add(crossings[rng.below(crossings.size)].stretch) }

  shift = ["Any time", "Night, 20–06", "Night, 20–06", "Day, 07–19"][rng.below(4)]
  hours = 1 + rng.below(if rng.below(4) == 0 { 10 } else { 3 })
  fitting = starts(shift, hours)
  pin = match rng.below(10) {
    0 => some(rng.below(96))
    1..=4 => some(fitting[rng.below(fitting.size)])
    else => none
  }

  Job { stretches: stretches.keys(), crew: 1 + rng.below(4), hours, shift, pin }
}
