// Follows README.md's example, step by step. If a figure changes here, change it there too.
import test_tabs { css, open_tab }
import ./steps { four_trips, money, open_topic, plan_summary, sign, try_loading }

with test_tabs

test "the example goes from picking a stretch to downloading a plan" {
  set_time_limit(2m)
  tab = open_tab("/")
  tab.click("Crowfoot → Dunmere")
  expect tab.texts(css(".answer"))[..2] == ["4,308 trips", "€38,690.30"]

  open_topic(tab, "tolls")
  expect tab.has_text(css(".summary"), "The picked stretch gets €8,046.18, or 21%.")

  open_topic(tab, "closure")
  expect sign(tab) == "Closed 02:30–06:30, 191 trips disturbed"
  tab.click("Night, 20–06")
  expect sign(tab) == "Closed 02:00–06:00, 309 trips disturbed"
  expect money(tab) == "They pay €6,013.40 in tolls, Tolls lost €3,756.10"
  tab.click("Add to plan")

  tab.click("Clear all")
  tab.click("Kilnside → Eastgate")
  tab.type("The work takes", "3")
  expect sign(tab) == "Closed 23:45–02:45, 46 trips disturbed"
  tab.click("Add to plan")

  tab.click("See the plan")
  expect plan_summary(tab) == "20:00–00:00, 00:00–03:00, 460 trips"
  expect money(tab) == "They pay €3,540.45 in tolls, Tolls lost €2,083.18"

  tab.click("Download plan")
  expect tab.downloads()[0].name == "plan.csv"
  expect tab.downloads()[0].text() == """
    job,crew,stretches,start,end,trips,first_met,tolls,lost
    1,1,Crowfoot to Dunmere,20:00,00:00,413,413,3150.50,1767.28
    2,1,Kilnside to Eastgate,00:00,03:00,47,47,389.95,315.90

    """
}

test "the example's trip file loads" {
  tab = open_tab("/?stretches=ke&jobs=cd-1-4-night,ke-1-3-night")
  expect try_loading(tab, four_trips) is none and tab.is_visible("Loaded 4 trips.")
  tab.click("Clear all")
  expect tab.texts(css(".answer"))[..2] == ["4 trips", "€18.40"]
  tab.click("Crowfoot → Dunmere")
  expect tab.texts(css(".answer"))[..2] == ["2 trips", "€9.40"]
}
