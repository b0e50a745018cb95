import test_tabs { BrowserTab, css, wait }
import ../steps { diagram_figures, open_six_trips, open_topic, striped, try_adding }

with test_tabs

fn drawn(tab: BrowserTab, selector: Str) -> Text { tab.attribute(css(selector), "d") else "" }

fn pause_at(tab: BrowserTab, hour: Int, minute: Int) {
  tab.click("Watch the day")
  tab.click("Pause")
  tab.type("Time of day", "{hour * 60 + minute}")
}

test "the clock runs at five minutes a second, pauses, and goes round midnight" {
  tab = open_six_trips()
  pause_at(tab, 23, 58)
  wait(1s)
  expect tab.texts(css(".map time")) == ["23:58"]
  tab.click("Play")
  wait(1100ms)
  expect tab.texts(css(".map time")) == ["00:03"]
  tab.click("End the replay")
  expect tab.count(css(".dots")) == 0 and tab.is_focused("Watch the day")
}

test "each vehicle is a dot on its own side of the road, and the kept ones are lit" {
  tab = open_six_trips()
  tab.click("Dunmere → Crowfoot")
  pause_at(tab, 8, 0)
  expect tab.texts(css(".on-road")) == ["1 of 3 on the road"]

  // The third car is just leaving Dunmere, at (510, 310). It's heading west, 11.1 to the north
  // side.
  expect drawn(tab, ".dots.lit") == "M508.9 299.0h0"
  expect drawn(tab, ".dots:not(.lit)").split('M').list().size == 3

  // Seven minutes later, it has gone 7 of the 14.2 km to Crowfoot, at (360, 325).
  tab.type("Time of day", "{8 * 60 + 7}")
  expect drawn(tab, ".dots.lit") == "M435.0 306.3h0"
}

test "a closure's stripes are up for just its hours, and its disturbed trips are lit" {
  tab = open_six_trips()
  open_topic(tab, "closure")
  tab.click("Crowfoot → Dunmere")
  tab.click("00:00–04:00")
  pause_at(tab, 23, 59)
  expect tab.count(css(".stretch.closed")) == 0
    and tab.texts(css(".on-road")) == ["1 of 1 on the road"]
  tab.type("Time of day", "0")
  expect tab.count(css(".stretch.closed")) == 1
    and tab.texts(css(".on-road")) == ["1 of 1 on the road"]
}

test "the plan marks each job's stretches, and its replay closes each in its own hours" {
  tab = open_six_trips()
  expect try_adding(tab, "cd de", 1, crew: 1, at: "00:15") is none
  expect try_adding(tab, "cd", 1, crew: 2, at: "23:00", is_both_ways: true) is none
  expect ["cd", "dc", "de", "ed"].map(name => tab.texts(css("#stretch-{name} .job-mark")).join(" "))
    == ["1 2", "2", "1", ""]
  expect (tab.attribute(css("#stretch-dc"), "data-tip") else "").ends_with(" · Job 2, 23:00–00:00")
  expect striped(tab) == "cd dc de"

  // The coach passes Crowfoot between the two jobs, and is stopped at Dunmere.
  expect diagram_figures(tab) == "cd 1, de 1, hc 1, jh 1"
  tab.click("Watch the day")
  tab.click("Pause")
  expect tab.texts(css(".map time")) == ["22:40"]
  for (minute, stretches) in [(1379, ""), (1380, "cd dc"), (0, ""), (15, "cd de"), (75, "")] {
    tab.type("Time of day", "{minute}")
    expect striped(tab) == stretches
  }

  tab.type("Time of day", "10")
  expect tab.texts(css(".on-road")) == ["1 of 1 on the road"]
  tab.type("Time of day", "480")
  expect tab.texts(css(".on-road")) == ["0 of 3 on the road"]

  open_topic(tab, "journeys")
  expect tab.count(css(".job-mark")) == 0
}
