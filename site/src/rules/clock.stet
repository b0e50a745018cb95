// Times are seconds since midnight. Every day has the same traffic, so a time that runs past
// midnight falls in the small hours of the same day.

pub const minute = 60
pub const hour = 60 * minute
pub const day = 24 * hour

pub type TimeOfDay = Int where 0 <= it < day
pub type Hour = Int where 0 <= it < 24

pub fn time_of_day(time: Int) -> TimeOfDay { time.floor_mod(day) }

pub fn hour_of(time: Int) -> Hour { time_of_day(time) / hour }

// What a clock would show, such as "07:05".
pub fn text(time: Int) -> Text {
  "{hour_of(time).zero_pad(2)}:{(time_of_day(time) % hour / minute).zero_pad(2)}"
}

expect text(7 * hour + 5 * minute + 59) == "07:05"
expect text(day + 30 * minute) == "00:30"
expect hour_of(day - 1) == 23 and hour_of(day) == 0
