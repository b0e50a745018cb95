// What the diagram is about under each question, and what follows from that on the page.
import test_tabs { BrowserTab, css, open_tab }
import ../steps { open_topic, sign, striped }

with test_tabs

const no_journey = "No journey crosses all of these."

fn charts(tab: BrowserTab) -> List<Text> { tab.texts(css(".under h2")) }

test "with nothing to close, the diagram and the charts are of the kept trips" {
  tab = open_tab("/?classes=truck&show=closure")
  expect tab.texts(css(".sign b")) == ["Road open"] and striped(tab) == ""
  expect tab.texts(css("#stretch-cd .figure")) == ["515"]
  expect charts(tab) == ["When they enter", "What they drive"]
}

test "with no jobs, the diagram and the charts are of the kept trips" {
  tab = open_tab("/?stretches=cd&show=plan")
  expect tab.texts(css(".sign b")) == ["No jobs"] and striped(tab) == ""
  expect tab.texts(css("#stretch-cd .figure")) == ["4,308"]
  expect charts(tab) == ["When they reach Crowfoot → Dunmere", "What they drive"]
}

test "the diagram shows just one of the kept trips, the plan and the closure" {
  set_time_limit(2m)
  tab = open_tab("/?stretches=cd.dc&show=plan")
  expect tab.is_visible(no_journey)

  tab.visit("/?stretches=cd.dc&show=plan&jobs=ke-1-3-night")
  expect not tab.is_visible(no_journey) and striped(tab) == "ke"
  expect sign(tab) == "46 trips, disturbed by 1 job" and tab.count(css(".job-mark")) == 1

  open_topic(tab, "closure")
  expect not tab.is_visible(no_journey) and striped(tab) == "cd dc"
  expect sign(tab) == "Closed 02:15–06:15, 755 trips disturbed" and tab.count(css(".job-mark")) == 0
}

test "the replay begins at 07:00, or twenty minutes before the closure or the first job" {
  set_time_limit(2m)
  (query, begins) = each(
    ("stretches=cd", "07:00"),
    ("show=closure", "07:00"),
    ("show=plan", "07:00"),
    ("stretches=cd&show=closure", "02:10"),
    ("stretches=cd&show=closure&start=00:00", "23:40"),
    ("show=plan&jobs=cd-1-4-night-02:00,ab-2-2-daylight-07:00", "06:40"),
  )
  tab = open_tab("/?{query}")
  tab.click("Watch the day")
  expect tab.texts(css(".map time")) == [begins]
}
