// How figures are written on the page.

import ./rules/clock { Hour }

pub fn euros(cents: Int) -> Text { "€{(cents / 100).with_commas()}.{(cents % 100).zero_pad(2)}" }

pub fn whole_euros(cents: Int) -> Text { "€{((cents + 50) / 100).with_commas()}" }

pub fn kilometers(meters: Int) -> Text { "{(F64(meters) / 1000.0).to_fixed(1)} km" }

pub fn trip_count(count: Int) -> Text {
  if count == 1 { "1 trip" } else { "{count.with_commas()} trips" }
}

// This takes at most four characters, for as many trips as a file can have.
pub fn short_count(count: Int) -> Text {
  if count < 10_000 { return "{count}" }
  thousands = (count + 500) / 1000
  if thousands == 1000 { "1M" } else { "{thousands}k" }
}

pub fn hour_count(count: Int) -> Text { count.with_noun("hour", "hours") }

pub fn job_count(count: Int) -> Text { count.with_noun("job", "jobs") }

// Hours that follow each other are joined, as in "07:00–09:00, 17:00–18:00".
pub fn hour_spans(hours: [Hour]) -> Text {
  sorted = hours.sorted()
  starts = sorted.filter(hour => not hours.any(other => other == hour - 1))
  lasts = sorted.filter(hour => not hours.any(other => other == hour + 1))
  List
    .filled_by(
      starts.size,
      i => "{clock.text(starts[i] * clock.hour)}–{clock.text((lasts[i] + 1) * clock.hour)}",
    )
    .join(", ")
}

// Rounding never turns some into "0%", or nearly all into "100%".
pub fn percent(part: Int, whole: Int) -> Text {
  if part == 0 { return "0%" }
  match (200 * part + whole) / (2 * whole) {
    0 => "<1%"
    100 if part < whole => ">99%"
    rounded => "{rounded}%"
  }
}

// How much of a chart's room a value takes, from 0 to 1.
pub fn fraction(value: Int, most: Int) -> F64 {
  if most == 0 { 0.0 } else { F64(value) / F64(most) }
}

expect euros(123_405) == "€1,234.05" and euros(7) == "€0.07"
expect whole_euros(123_450) == "€1,235" and whole_euros(49) == "€0"
expect hour_spans([17, 8, 23, 7]) == "07:00–09:00, 17:00–18:00, 23:00–00:00"
expect [9999, 10_000, 999_499, 999_500].map(short_count) == ["9999", "10k", "999k", "1M"]
expect kilometers(18_400) == "18.4 km"
expect trip_count(1) == "1 trip" and trip_count(1200) == "1,200 trips"

expect [percent(0, 0), percent(1, 900), percent(2, 3), percent(899, 900), percent(9, 9)]
  == ["0%", "<1%", "67%", ">99%", "100%"]
