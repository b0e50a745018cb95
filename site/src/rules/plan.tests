import random
import ../model
import ./files/ticket_reader

fn job(stretch: Stretch, crew: Crew, hours: closure.Hours, pin: Slot? = none) -> Job {
  Job { stretches: [stretch], crew, hours, shift: :night, pin }
}

fn at_any_time(job: Job) -> Job { Job { ..job, shift: :any_time } }

test "free jobs start as early in their shifts as they can, with the first job first" {
  expect Plan([job(:ab, 1, 2), job(:cd, 1, 3), job(:ab, 2, 1)]).starts == [80, 88, 88]
  expect Plan([at_any_time(job(:ab, 1, 2)), Job { ..job(:cd, 1, 3), shift: :daylight }]).starts
    == [0, 28]
}

test "an early job gives way if that's the only way to fit a later one" {
  // The pin leaves three hours before it, and two after.
  expect Plan([job(:ab, 1, 2), job(:bc, 1, 5, pin: 92), job(:cd, 1, 3)]).starts == [16, 92, 80]
}

test "jobs that share a crew or a stretch never overlap, but may touch, also across midnight" {
  first = at_any_time(job(:cd, 1, 4, pin: 92))
  for pin in 0..96 {
    (same_stretch, same_crew) = (at_any_time(job(:cd, 2, 2, pin)), at_any_time(job(:dc, 1, 2, pin)))
    if 12 <= pin <= 84 {
      expect Plan([first, same_stretch]).starts == [92, pin]
      expect Plan([first, same_crew]).starts == [92, pin]
    } else {
      expect Plan([first, same_stretch]) fails :same_stretch(0, 1, :cd)
      expect Plan([first, same_crew]) fails :same_crew(0, 1)
    }

    expect Plan([first, at_any_time(job(:dc, 2, 2, pin))]).starts == [92, pin]
  }
}

test "a pin has to fit its shift, and leave room for the free jobs" {
  others = [job(:hj, 1, 3), job(:km, 1, 3)]
  expect Plan([job(:ih, 1, 2, pin: 17)] + others) fails :outside_shift(0)
  expect Plan([job(:ih, 1, 2, pin: 89)] + others) fails :no_room
  expect Plan([job(:ih, 1, 2, pin: 95), job(:ab, 1, 4)] + others) fails :overbooked(1, :night, 12)
}

test "a crew can work round the clock, and no longer" {
  day = [at_any_time(job(:ab, 1, 10)), at_any_time(job(:ab, 1, 10, pin: 90))]
  expect Plan(day + [at_any_time(job(:ab, 1, 4))]).starts == [34, 90, 74]
  expect Plan(day + [at_any_time(job(:ab, 1, 5))]) fails :overbooked(1, :any_time, 25)
}

test "a plan has at most eight jobs, and at most three are free" {
  pinned = List.filled_by(9, i => job(:ab, 1, 1, pin: (80 + 4 * i) % 96))
  expect Plan(pinned[..5] + List.filled(3, job(:cd, 2, 1))).jobs.size == 8
  expect Plan(pinned) fails :too_many_jobs
  expect Plan(List.filled(4, job(:cd, 2, 1))) fails :too_many_free
}

fn from_model(job: model.Job) -> Job {
  Job {
    stretches: job.stretches.map(name => Stretch.from_name(name) else panic("it's a stretch")),
    crew: job.crew,
    hours: job.hours,
    shift: Shift.all.first_where(shift => shift.title == job.shift) else panic("it's a shift"),
    pin: job.pin.map(pin => Slot(pin)),
  }
}

test "as random jobs are added, the refusals and the best starts are the model's" {
  set_time_limit(5m)
  var rng = random.new(each(0..12)), drives = List<model.Drive>(), jobs = List<model.Job>()
  for number in 0..[2, 30, 150][rng.below(3)] { drives.push(model.random_drive(edit rng, number)) }
  trips = ticket_reader.read(model.file_of(drives)).map(ticket => Trip(ticket))

  for _ in 0..12 {
    more = jobs + [model.random_job(edit rng, drives)]
    best = model.best_starts(drives, more) else {
      expect Plan(more.map(from_model)) fails _
      continue
    }

    expect Plan(more.map(from_model)).quietest(trips).starts.map(it => Int(it)) == best
    jobs = more
  }
}
