// The axes that the charts of a day share.
import ../words

// The smallest round number that's at least `most`, and whose half is a whole number too.
pub fn round_top(most: Int) -> Int {
  claim result >= most

  var unit = 1
  while 10 * unit < most { unit *= 10 }
  steps: List<Int> = if unit == 1 { [2, 4, 6, 8] } else { [2, 3, 4, 5, 6, 8] }
  unit * (steps.first_where(step => step * unit >= most) else 10)
}

expect [0, 3, 10, 11, 430, 801].map(round_top) == [2, 4, 10, 20, 500, 1000]

pub view Scale(top: Int) {
  <div class="scale" aria-hidden="true">
    for value in [top, top / 2, 0] { <div><span>{words.short_count(value)}</span></div> }
  </div>
}

pub view HourAxis() {
  <div class="hour-axis" aria-hidden="true">
    for hour in 0..=24 by 4 { <span>"{hour.zero_pad(2)}:00"</span> }
  </div>
}
