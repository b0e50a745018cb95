import ./samples { five_trips, steady_trip }

fn starting(at: (Int, Int), hours: Hours) -> Period { Period { slot: at.0 * 4 + at.1 / 15, hours } }

fn disturbed(closed: [Stretch], period: Period) -> Int {
  forecast(five_trips(), closed, period.hours, :any_time).counts[period.slot]
}

test "a closure holds its first second and not its last, on both sides of midnight" {
  period = starting((23, 0), hours: 2)
  expect period.text() == "23:00–01:00"
  expect not period.holds(23 * hour - 1) and period.holds(23 * hour)
  expect period.holds(hour - 1) and period.holds(25 * hour - 1)
  expect not period.holds(hour) and not period.holds(25 * hour)
}

test "a trip is disturbed when it reaches the stretch, and not when it enters" {
  // The truck enters at 07:30 and reaches cd at 08:11. The car enters onto cd at 07:50.
  expect disturbed([:cd], starting((7, 0), hours: 1)) == 1
  expect disturbed([:cd], starting((7, 15), hours: 1)) == 2

  // The coach enters at 23:45, and reaches cd at 00:14.
  expect disturbed([:cd], starting((23, 0), hours: 1)) == 0
  expect disturbed([:cd], starting((0, 0), hours: 1)) == 1
}

test "an arrival is rounded to the nearest second, and that decides who's stopped" {
  // The second stretch starts 184/411 of the way along. That's 1343.51 seconds into a trip of 3001,
  // and 1343.07 into one of 3000.
  ticket = steady_trip(:car, :anchor_bay, :crowfoot, at: (0, 0)).ticket
  slower = Trip(Ticket { ..ticket, entered: 8 * hour - 1344, seconds: 3001 })
  faster = Trip(Ticket { ..ticket, entered: 8 * hour - 1344, seconds: 3000 })
  (from_seven, from_eight) = (starting((7, 0), hours: 1), starting((8, 0), hours: 1))
  expect is_disturbed(slower, [:bc], from_eight) and not is_disturbed(slower, [:bc], from_seven)
  expect is_disturbed(faster, [:bc], from_seven) and not is_disturbed(faster, [:bc], from_eight)
}

test "closing one side of a road leaves the other open" {
  expect disturbed([:dc], starting((7, 15), hours: 1)) == 1
  expect disturbed([:cd, :dc], starting((7, 15), hours: 1)) == 3
}

test "a trip that meets two closed stretches is disturbed once, and one is enough" {
  morning = starting((8, 0), hours: 5)
  expect disturbed([:cd], morning) == 1 and disturbed([:de], morning) == 2
  expect disturbed([:cd, :de], morning) == 2
}

test "a trip can slip between two closed stretches" {
  // It reaches ab at 10:00 and fg at 11:33, so an hour from 10:15 or 10:30 misses it.
  counts = forecast(
    [steady_trip(:car, :anchor_bay, :greypass, at: (10, 0))],
    [:ab, :fg],
    1,
    :any_time,
  ).counts
  expect counts[36..48] == [0, 1, 1, 1, 1, 0, 0, 1, 1, 1, 1, 0]
}

test "the best closure fits the shift" {
  expect forecast(five_trips(), [:cd], 4, :any_time).best.text() == "00:15–04:15"
  expect forecast(five_trips(), [:cd], 4, :night).best.text() == "20:00–00:00"
  expect forecast(five_trips(), [:cd], 4, :daylight).best.text() == "08:15–12:15"
  expect forecast(five_trips(), [:cd], 10, :night).best.text() == "20:00–06:00"
  expect forecast([], [:cd], 3, :daylight).best.text() == "07:00–10:00"
}

test "a tie goes to the earliest start in the shift" {
  // With the first hour of the night taken, 21:00 comes next in the shift, and so beats 00:00.
  trips = [steady_trip(:car, :crowfoot, :dunmere, at: (20, 50))]
  expect forecast(trips, [:cd], 1, :night).best.text() == "21:00–22:00"
  expect best_by_entry_times(trips, [:cd], 1, :night).text() == "21:00–22:00"
  expect forecast(trips, [:dc], 1, :night).best.text() == "20:00–21:00"
  expect forecast(trips, [:cd], 7, :night).best.text() == "21:00–04:00"
}

test "going by entry times would close the road in front of the coach" {
  expect best_by_entry_times(five_trips(), [:cd], 4, :any_time).text() == "00:00–04:00"
}
