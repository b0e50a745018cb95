import test_tabs { BrowserTab, css }
import ../rules/samples { trip_file }
import ../steps {
  load, open_six_trips, open_topic, percent_in, quarters, sign, style_of, try_start,
}

with test_tabs

fn open_chart() -> BrowserTab {
  tab = open_six_trips()
  open_topic(tab, "closure")
  tab.click("Crowfoot → Dunmere")
  tab
}

test "each bar is the trips that a closure starting then would disturb" {
  // The stretch is reached at 00:14, 07:50, 08:11 and 16:20, and the scale goes up to two trips.
  tab = open_chart()
  starts = [
    "00:00", "00:15", "03:45", "04:00", "04:15", "07:45", "08:00", "08:15", "20:00", "20:15",
  ]
  expect starts.map(start => percent_in(tab, "#start-{quarters(start)}"))
    == [50, 0, 0, 50, 100, 100, 50, 0, 0, 50]
  expect tab.attribute(css(".bar.best"), "id") == "start-{quarters("00:15")}"

  // By day, four hours can start from 07:00 to 15:00.
  tab.click("Day, 07–19")
  expect tab.count(css(".starts .bar:not(.outside)")) == 33
}

test "a start can be tried, until the question changes" {
  tab = open_chart()
  try_start(tab, "23:00")
  expect sign(tab) == "Closed 23:00–03:00, 1 trip disturbed" and tab.count(css(".band")) == 2
  expect tab.texts(css("#answer-closure")) == ["00:15–04:15"]

  tab.click("Day, 07–19")
  expect sign(tab) == "Closed 08:15–12:15, 0 trips disturbed" and tab.count(css(".band")) == 1
  try_start(tab, "02:00")
  expect tab.has_text(css(".verdict"), "That's outside the shift.")
}

test "a tried start is forgotten when other stretches are picked, or other trips are loaded" {
  // Nobody drives to Larkspur, so closing that too changes none of the bars.
  tab = open_chart()
  try_start(tab, "23:00")
  tab.click("Kilnside → Larkspur")
  expect sign(tab) == "Closed 00:15–04:15, 0 trips disturbed"

  try_start(tab, "23:00")
  tab.click("Trip data")
  load(tab, trip_file("car,C,D,01:00,01:10,1"))
  expect sign(tab) == "Closed 01:15–05:15, 0 trips disturbed"
}

test "a click on the chart tries the start that's under it" {
  tab = open_chart()
  width = tab.bounding_box(css(".starts .plot")).width
  for (slot, text) in [(4, "01:00–05:00"), (28, "07:00–11:00"), (90, "22:30–02:30")] {
    tab.point_at("Start of the closure", width * (F64(slot) + 0.5) / 96.0, 20.0)
    tab.pointer_down()
    tab.pointer_up()
    expect tab.texts(css(".sign b")) == ["Closed {text}"]
  }
}

test "the stripes cover the closed hours, on both sides of midnight" {
  tab = open_chart()
  tab.type("The work takes", "9")
  try_start(tab, "21:00")
  expect style_of(tab, ".band:nth-child(1)") == "left:87.5%;width:12.5%;"
  expect style_of(tab, ".band:nth-child(2)") == "left:0%;width:25%;"
}
