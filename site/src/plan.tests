import test_tabs { BrowserTab, css, open_tab }
import ./steps { open_topic, plan_summary, try_adding }

with test_tabs

test "two jobs are arranged together, and not each at its own best hours" {
  tab = open_tab("/")
  expect try_adding(tab, "de", 4, crew: 2) is none
  expect tab.texts(css(".job .period")) == ["20:00–00:00"]

  tab.visit("/")
  expect try_adding(tab, "cd", 4, crew: 1) is none and try_adding(tab, "de", 4, crew: 2) is none
  expect plan_summary(tab) == "02:00–06:00, 02:00–06:00, 479 trips"
  expect tab.is_visible("They pay €9,325.95 in tolls")
  expect tab.texts(css(".classes b")) == ["137", "88", "246", "4", "4"]
  expect tab.texts(css("#job-1 dd"))[..2] == ["309 trips", "309 trips"]
  expect tab.texts(css("#job-2 dd"))[..2] == ["424 trips", "170 trips"]
  expect tab.texts(css("#job-2 :is(p, .badge)"))
    == ["Free", "Dunmere → Eastgate", "Crew 2 · 4 hours · Night, 20–06"]
}

test "a start that's being tried pins the job, and a clash refuses it with its reason" {
  tab = open_tab("/")
  expect try_adding(tab, "cd", 4, crew: 1, shift: "Any time", at: "23:00") is none
  expect try_adding(tab, "cd", 2, crew: 2, shift: "Any time", at: "02:45")
    == "That job wasn't added. Jobs 1 and 2 would close Crowfoot → Dunmere at once."
  expect try_adding(tab, "cd", 2, crew: 2, shift: "Any time", at: "03:00") is none
  expect plan_summary(tab) == "23:00–03:00, 03:00–05:00, 827 trips"
  expect tab.texts(css(".job .badge")) == ["Pinned", "Pinned"]
}

test "adding says what will happen and what did, until the closure changes" {
  tab = open_tab("/?stretches=cd&show=closure&length=10&shift=night")
  expect not tab.is_checked("Pin it at 20:00")
  tab.click("Add to plan")
  expect tab.has_text(css(".outcome"), "Added as job 1.")
  tab.click("Add to plan")
  expect tab.has_text(css(".alert"), "20 hours of work")
  expect tab.texts(css("#answer-plan")) == ["1 job"]

  tab.click("Day, 07–19")
  tab.type("Start of the closure", "30")
  tab.click("Crew 3")
  expect tab.count(css(".alert")) == 0 and tab.is_checked("Pin it at 07:30")
  tab.click("Add to plan")
  tab.click("See the plan")
  expect tab.texts(css(".job .period")) == ["20:00–06:00", "07:30–17:30"]
  expect tab.texts(css(".job .badge")) == ["Free", "Pinned"]
  expect tab.is_focused(css("#plan"))
}

test "picks never change the plan, and the plan never changes an answer" {
  (tab, planless) = (open_tab("/"), open_tab("/", browser: "colleague"))
  expect try_adding(tab, "cd", 4, crew: 1) is none and try_adding(tab, "de", 4, crew: 2) is none
  before = tab.texts(css(".plan"))
  for page in [tab, planless] {
    open_topic(page, "journeys")
    if page.is_visible("Clear all") { page.click("Clear all") }
    page.click("Port to the border")
    page.click(css("#class-truck"))
    page.click(css("#hour-1"))
    open_topic(page, "closure")
    page.click("Any time")
  }

  for topic in ["journeys", "tolls", "closure"] {
    open_topic(tab, topic)
    open_topic(planless, topic)
    expect tab.texts(css(".map, .side, .under")) == planless.texts(css(".map, .side, .under"))
  }

  open_topic(tab, "plan")
  expect tab.texts(css(".plan")) == before
  tab.click("Clear all")
  expect tab.texts(css(".plan")) == before
}
