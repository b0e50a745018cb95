import test_tabs { BrowserTab, css, open_tab, wait }
import ./steps { open_topic, plan_summary }

with test_tabs

fn plan_and_loss(tab: BrowserTab) -> Text { "{plan_summary(tab)}, {tab.texts(css(".money b"))[0]}" }

test "a double click on a job's remove button removes just that job" {
  set_time_limit(2m)
  tab = open_tab("/?show=plan&jobs=cd-1-4-night,ke-1-3-night")
  tab.resize(1440, 800)
  tab.double_click("Remove job 1")
  expect tab.texts(css("#job-1 :is(.badge, .closes)")) == ["Free", "Kilnside → Eastgate"]
  expect plan_and_loss(tab) == "23:45–02:45, 46 trips, Tolls lost €309.63"

  wait(1s)
  tab.click("Remove job 1")
  expect plan_summary(tab) == "No jobs"
}

test "a double click adds one job, and a separate click adds another like it" {
  set_time_limit(2m)
  tab = open_tab("/?stretches=cd&show=closure&shift=night")
  tab.double_click("Add to plan")
  tab.click("See the plan")
  expect plan_and_loss(tab) == "02:00–06:00, 309 trips, Tolls lost €3,756.10"

  open_topic(tab, "closure")
  tab.click("Add to plan")
  tab.click("See the plan")
  expect plan_and_loss(tab) == "20:00–00:00, 02:00–06:00, 722 trips, Tolls lost €5,523.38"
}

test "a double click on Unpin leaves the job free" {
  set_time_limit(2m)
  tab = open_tab("/?show=plan&jobs=cd-1-4-night-22:00")
  tab.double_click("Unpin job 1")
  expect tab.texts(css("#job-1 :is(.period, .badge)")) == ["02:00–06:00", "Free"]
  expect tab.address() == "/?show=plan&jobs=cd-1-4-night"
}

test "every press of a key counts, even just after a double click" {
  set_time_limit(2m)
  tab = open_tab("/?stretches=cd&show=closure")
  tab.double_click("Add to plan")
  for _ in 0..2 { tab.press_in("Add to plan", "enter") }
  expect tab.texts(css("#answer-plan")) == ["3 jobs"]
}

test "both clicks count on a control that doesn't change the plan" {
  set_time_limit(2m)
  tab = open_tab("/?stretches=cd&show=closure")
  tab.click("Add to plan")
  tab.double_click("Close both directions")
  expect not tab.is_checked("Close both directions")
}
