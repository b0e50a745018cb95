import test_tabs { css }
import ../steps { diagram_figures, open_six_trips, percent_in }

with test_tabs

test "the classes are those of the trips that cross the stretch" {
  tab = open_six_trips()
  expect tab.texts(css(".vehicle .count")) == ["4", "0", "1", "1", "0"]
  tab.click("Crowfoot → Dunmere")
  expect tab.texts(css(".vehicle .count")) == ["2", "0", "1", "1", "0"]
  expect percent_in(tab, "#class-truck .bar") == 25

  // The truck paid 20.07 of 34.01.
  expect tab.attribute(css("#class-truck"), "data-tip") == "25% of the trips, and 59% of the tolls"
}

test "clicking classes keeps their trips, and leaves the other classes on offer" {
  tab = open_six_trips()
  tab.click(css("#class-truck"))
  tab.click(css("#class-coach"))
  expect diagram_figures(tab) == "ab 1, bc 1, cd 2, de 2, hc 1, jh 1"
  expect tab.texts(css(".vehicle .count")) == ["4", "0", "1", "1", "0"]
  tab.click("Remove Trucks")
  expect diagram_figures(tab) == "cd 1, de 1, hc 1, jh 1"
}
