import test_tabs { BrowserTab, css }
import ../steps { diagram_figures, open_six_trips, percent_in }

with test_tabs

fn busy_hours(tab: BrowserTab) -> List<Text> {
  List
    .filled_by(24, hour => tab.attribute(css("#hour-{hour}"), "aria-label") else "missing")
    .filter(label => not label.ends_with(": 0 trips"))
}

test "the hours are those of entry, until a stretch is picked" {
  tab = open_six_trips()
  expect tab.is_visible("When they enter") and tab.count(css(".entries")) == 0
  expect busy_hours(tab) == [
    "07:00–08:00: 2 trips",
    "08:00–09:00: 1 trip",
    "12:00–13:00: 1 trip",
    "16:00–17:00: 1 trip",
    "23:00–00:00: 1 trip",
  ]

  tab.click("Crowfoot → Dunmere")
  expect tab.is_visible("When they reach Crowfoot → Dunmere")
  expect busy_hours(tab)
    == ["00:00–01:00: 1 trip", "07:00–08:00: 1 trip", "08:00–09:00: 1 trip", "16:00–17:00: 1 trip"]

  // Two of them entered between seven and eight, and the scale goes up to two.
  expect tab.texts(css(".hours .scale span")) == ["2", "1", "0"]
  expect [7, 8, 23].map(hour => percent_in(tab, "#hour-{hour} .bar")) == [50, 50, 0]
  expect [7, 8, 23].map(hour => percent_in(tab, "#hour-{hour} .entries")) == [100, 0, 50]
}

test "with several stretches, the hours are those of the first that's driven" {
  tab = open_six_trips()
  tab.click("Dunmere → Eastgate")
  tab.click("Hawley → Crowfoot")
  expect tab.is_visible("When they reach Hawley → Crowfoot")
  expect busy_hours(tab) == ["23:00–00:00: 1 trip"]
}

test "clicking an hour keeps the trips that reach the stretch in it" {
  tab = open_six_trips()
  tab.click("Crowfoot → Dunmere")
  tab.click(css("#hour-8"))
  expect diagram_figures(tab) == "ab 1, bc 1, cd 1, de 1"
  tab.click(css("#hour-7"))
  expect diagram_figures(tab) == "ab 1, bc 1, cd 2, de 1" and busy_hours(tab).size == 4
  tab.click("Remove Reaching it 07:00–09:00")
  expect diagram_figures(tab) == "ab 1, bc 1, cd 4, de 2, hc 1, jh 1"
}
