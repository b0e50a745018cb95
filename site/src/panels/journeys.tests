import test_tabs { css }
import ../steps { diagram_figures, open_six_trips }

with test_tabs

test "the summary is of the kept trips' whole journeys" {
  tab = open_six_trips()
  tab.click("Crowfoot → Dunmere")

  // They're 66.9, 14.2, 55.5 and 14.2 km long.
  expect tab.texts(css(".summary")) == [
    "The average trip is 37.7 km long. The most common journey is Crowfoot to Dunmere, with 50% of the trips.",
  ]
  tab.click("Dunmere → Eastgate")
  expect tab.texts(css(".summary")) == [
    "The average trip is 61.2 km long. 2 journeys tie for the most common, with 50% of the trips each.",
  ]
}

test "stretches that no route joins are explained, with a way back" {
  tab = open_six_trips()
  tab.click("Crowfoot → Dunmere")
  tab.click("Dunmere → Crowfoot")
  expect diagram_figures(tab) == ""
    and tab.has_text(css(".no-trips"), "No journey crosses all of these.")
  tab.click("Keep only Dunmere → Crowfoot")
  expect diagram_figures(tab) == "dc 1"
}

test "a stretch that nobody used says so" {
  tab = open_six_trips()
  tab.click("Kilnside → Larkspur")
  expect tab.is_visible("No trip matches all that you've picked.")
  tab.click("Start again")
  expect tab.count(css(".no-trips")) == 0
}
