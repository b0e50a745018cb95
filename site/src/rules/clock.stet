// Times are seconds since midnight. Every day has the same traffic, so a time that runs past
// midnight falls in the small hours of the same day.

pub const minute = 60
pub const hour = 60 * minute
pub const day = 24 * hour

pub type TimeOfDay = Int where 0 <= it < day
pub type Hour = Int where 0 <= it < 24

pub fn time_of_day(time: Int) -> TimeOfDay {
  // It differs from the time by a whole number of days.
  claim (time - result) % 86_400 == 0

  time.floor_mod(day)
}

pub fn hour_of(time: Int) -> Hour {
  claim is_in_hour(time, result)

  time_of_day(time) / hour
}

// An hour has its first second, and ends just before the next hour's.
pub spec fn is_in_hour(time: Int, which: Int) -> Bool {
  which * 3600 <= time.floor_mod(86_400) < (which + 1) * 3600
}

// What a clock would show, such as "07:05".
pub fn text(time: Int) -> Text {
  "{hour_of(time).zero_pad(2)}:{(time_of_day(time) % hour / minute).zero_pad(2)}"
}

pub fn exact_text(time: Int) -> Text { "{text(time)}:{(time_of_day(time) % minute).zero_pad(2)}" }

// Reads a time such as "7:05" or "07:05:30".
pub fn read(written: Str) -> TimeOfDay? {
  (hours, some(rest)) = written.cut(':') else return none
  (minutes, seconds) = rest.cut(':')
  try read_below(24, hours) * hour
    + try read_below(60, minutes) * minute
    + try read_below(60, seconds else "0")
}

fn read_below(limit: Int, digits: Str) -> Int? {
  number = try digits.parse_digits(10)
  if number < limit { Int(number) } else { none }
}

expect read("7:05") == 7 * hour + 5 * minute and read("23:59:59") == day - 1
expect ["7", "7:60", "-1:00", "1:2:3:4", ""].all(written => read(written) is none)
expect text(7 * hour + 5 * minute + 59) == "07:05"
expect text(day + 30 * minute) == "00:30"
expect hour_of(day - 1) == 23 and hour_of(day) == 0

test "every second of the day reads back from what the clock shows" {
  for time in 0..day { expect read(exact_text(time)) == time }
}
