import test_tabs { BrowserTab, css, open_tab }
import ./rules/network { Stretch }
import ./rules/samples { trip_file }
import ./steps {
  diagram_figures, fifty_made_up_days, four_trips, money, open_topic, plan_summary, sign,
  try_adding, try_changing, try_loading, try_start,
}

with test_tabs

test "two jobs are arranged together, and not each at its own best hours" {
  tab = open_tab("/")
  expect try_adding(tab, "de", 4, crew: 2) is none
  expect tab.texts(css(".job .period")) == ["20:00–00:00"]

  tab.visit("/")
  expect try_adding(tab, "cd", 4, crew: 1) is none and try_adding(tab, "de", 4, crew: 2) is none
  expect plan_summary(tab) == "02:00–06:00, 02:00–06:00, 479 trips"
  expect tab.is_visible("They pay €9,325.95 in tolls")
  expect tab.texts(css(".classes b")) == ["137", "88", "246", "4", "4"]
  expect tab.texts(css("#job-1 dd"))[..2] == ["309 trips", "309 trips"]
  expect tab.texts(css("#job-2 dd"))[..2] == ["424 trips", "170 trips"]
  expect tab.texts(css("#job-2 :is(p, .badge)"))
    == ["Free", "Dunmere → Eastgate", "Crew 2 · 4 hours · Night, 20–06"]

  expect try_changing(tab, 2, [("Crew", "Crew 1")]) is none
  expect plan_summary(tab) == "02:00–06:00, 20:00–00:00, 644 trips"
}

test "a start that's being tried pins the job, and a clash refuses it with its reason" {
  tab = open_tab("/")
  expect try_adding(tab, "cd", 4, crew: 1, shift: "Any time", at: "23:00") is none
  expect try_adding(tab, "cd", 2, crew: 2, shift: "Any time", at: "02:45")
    == "That job wasn't added. Jobs 1 and 2 would close Crowfoot → Dunmere at once."
  expect try_adding(tab, "cd", 2, crew: 2, shift: "Any time", at: "03:00") is none
  expect plan_summary(tab) == "23:00–03:00, 03:00–05:00, 827 trips"
  expect tab.texts(css(".job .badge")) == ["Pinned", "Pinned"]

  tab.click("Remove job 2")
  expect try_adding(tab, "dc", 2, crew: 1, shift: "Any time", at: "02:45")
    == "That job wasn't added. Crew 1 would be on jobs 1 and 2 at once."
  expect try_adding(tab, "dc", 2, crew: 2, shift: "Any time", at: "02:45") is none
  expect plan_summary(tab) == "23:00–03:00, 02:45–04:45, 1,079 trips"
}

fn open_three_jobs() -> BrowserTab {
  tab = open_tab("/")
  for (stretch, hours) in [("ih", 2), ("hj", 3), ("km", 3)] {
    expect try_adding(tab, stretch, hours, crew: 1) is none
  }

  expect plan_summary(tab) == "21:15–23:15, 00:00–03:00, 03:00–06:00, 85 trips"
  tab
}

test "the free jobs move round a pin, and a change that leaves no room changes nothing" {
  set_time_limit(2m)
  tab = open_three_jobs()
  before = tab.texts(css(".plan"))
  expect try_changing(tab, 1, [("Start", "22:15, pinned")])
    == "Nothing was changed. The free jobs wouldn't all fit their shifts, unless a crew or a stretch had two jobs at once."
  expect try_changing(tab, 1, [("Start", "04:15, pinned")])
    == "Nothing was changed. Job 1 would run outside its shift (Night, 20–06)."
  expect tab.texts(css(".plan")) == before
  expect try_changing(tab, 1, [("Start", "23:45, pinned")]) is none
  expect plan_summary(tab) == "23:45–01:45, 20:00–23:00, 03:00–06:00, 94 trips"

  expect try_adding(tab, "ab", 4, crew: 1)
    == "That job wasn't added. Crew 1 would have 12 hours of work, which don't fit the shift (Night, 20–06)."
  expect try_adding(tab, "ab", 4, crew: 2) is none
  four_jobs = "23:45–01:45, 20:00–23:00, 03:00–06:00, 20:30–00:30, 138 trips"
  expect plan_summary(tab) == four_jobs and tab.is_visible("They pay €1,446.25 in tolls")
  tab.click("Unpin job 1")
  expect tab.texts(css(".job .alert"))
    == ["Nothing was changed. At most 3 jobs can be free, so pin another first."]
  expect tab.texts(css(".job .badge")) == ["Pinned", "Free", "Free", "Free"]

  colleague = open_tab(tab.address(), browser: "colleague")
  expect plan_summary(colleague) == four_jobs
  expect colleague.texts(css(".job .badge")) == ["Pinned", "Free", "Free", "Free"]

  // Other trips keep the jobs and the pin, and move the rest.
  expect try_loading(tab, four_trips) is none
  expect plan_summary(tab) == "23:45–01:45, 20:00–23:00, 01:45–04:45, 00:15–04:15, 0 trips"
  tab.click("Trip data")
  tab.click("Use the made-up day")
  expect plan_summary(tab) == four_jobs
}

test "a job is pinned where it stands, freed, changed and removed by keyboard" {
  set_time_limit(2m)
  tab = open_three_jobs()
  tab.press_in("Pin job 2", "enter")
  expect plan_summary(tab) == "21:15–23:15, 00:00–03:00, 03:00–06:00, 85 trips"
  expect tab.texts(css(".job .badge")) == ["Free", "Pinned", "Free"]
  expect tab.is_focused("Unpin job 2")

  // The pin only fits the new shift if they change together.
  expect try_changing(tab, 2, [("Shift", "Day, 07–19")]) is not none
  expect try_changing(tab, 2, [
    ("Shift", "Day, 07–19"), ("Start", "09:15, pinned"), ("Length", "1 hour"),
  ]) is none
  expect tab.is_focused(css("#job-2 button", text: "Change"))

  tab.press_in("Remove job 1", "enter")
  expect tab.is_focused(css("#plan"))
  expect tab.texts(css("#job-1 :is(h3 span, p)"))
    == ["Job 1", "09:15–10:15", "Pinned", "Hawley → Jetfield", "Crew 1 · 1 hour · Day, 07–19"]
  tab.press_in("Unpin job 1", "enter")
  expect tab.texts(css(".job .badge")) == ["Free", "Free"]

  tab.press_in("Remove job 2", "enter")
  tab.press_in("Remove job 1", "enter")
  expect plan_summary(tab) == "No jobs" and tab.texts(css("#answer-plan")) == ["0 jobs"]
}

test "adding says what will happen and what did, until the closure changes" {
  tab = open_tab("/?stretches=cd&show=closure&length=10&shift=night")
  expect not tab.is_checked("Pin it at 20:00")
  tab.click("Add to plan")
  expect tab.has_text(css(".outcome"), "Added as job 1.")
  tab.click("Add to plan")
  expect tab.has_text(css(".alert"), "20 hours of work")
  expect tab.texts(css("#answer-plan")) == ["1 job"]

  tab.click("Day, 07–19")
  try_start(tab, "07:30")
  tab.click("Crew 3")
  expect tab.count(css(".alert")) == 0 and tab.is_checked("Pin it at 07:30")
  tab.click("Add to plan")
  tab.click("See the plan")
  expect tab.texts(css(".job .period")) == ["20:00–06:00", "07:30–17:30"]
  expect tab.texts(css(".job .badge")) == ["Free", "Pinned"]
  expect tab.is_focused(css("#plan"))
}

test "picks never change the plan, and the plan never changes an answer" {
  (tab, planless) = (open_tab("/"), open_tab("/", browser: "colleague"))
  expect try_adding(tab, "cd", 4, crew: 1) is none and try_adding(tab, "de", 4, crew: 2) is none
  before = tab.texts(css(".plan"))
  for page in [tab, planless] {
    open_topic(page, "journeys")
    if page.is_visible("Clear all") { page.click("Clear all") }
    page.click("Port to the border")
    page.click(css("#class-truck"))
    page.click(css("#hour-1"))
    open_topic(page, "closure")
    page.click("Any time")
  }

  for topic in ["journeys", "tolls", "closure"] {
    open_topic(tab, topic)
    open_topic(planless, topic)
    expect tab.texts(css(".map, .side, .under")) == planless.texts(css(".map, .side, .under"))
  }

  open_topic(tab, "plan")
  expect tab.texts(css(".plan")) == before
  tab.click("Clear all")
  expect tab.texts(css(".plan")) == before
}

test "three jobs at any time get the same starts on the made-up day 50 times over" {
  set_time_limit(5m)
  tab = open_tab("/")
  expect try_adding(tab, "cd", 3, crew: 1, shift: "Any time", is_both_ways: true) is none
  expect try_adding(tab, "de", 3, crew: 2, shift: "Any time", is_both_ways: true) is none
  expect try_adding(tab, "ef fg", 2, crew: 1, shift: "Any time") is none
  expect plan_summary(tab) == "00:15–03:15, 00:15–03:15, 03:15–05:15, 823 trips"
  expect tab.texts(css(".job dl div:nth-child(2) dd")) == ["626 trips", "134 trips", "63 trips"]

  expect try_loading(tab, fifty_made_up_days()) is none
  expect plan_summary(tab) == "00:15–03:15, 00:15–03:15, 03:15–05:15, 41,150 trips"
}

fn download(tab: BrowserTab) -> List<Text> {
  tab.click("Download plan")
  file = tab.downloads().last() else panic("nothing was downloaded")
  expect file.name == "plan.csv"
  file.text().lines().map(line => Text(line))
}

test "the download has a row for each job, with the trips that meet it first and their tolls" {
  tab = open_tab("/?show=plan")
  expect tab.is_disabled("Download plan")
  expect try_loading(tab, four_trips) is none
  expect try_adding(tab, "cd", 1, crew: 1, at: "00:00", is_both_ways: true) is none
  expect try_adding(tab, "ab", 1, crew: 1, at: "23:00") is none
  expect plan_summary(tab) == "00:00–01:00, 23:00–00:00, 3 trips"
  expect money(tab) == "They pay €14.40 in tolls, Tolls lost €14.40"

  // The car would find both jobs closed, but it leaves at job 2, so job 1 loses nothing on it.
  expect tab.texts(css("#job-1 dd")) == ["3 trips", "2 trips", "€7.50", "€7.50"]
  expect tab.texts(css("#job-2 dd")) == ["1 trip", "1 trip", "€6.90", "€6.90"]
  expect download(tab) == [
    "job,crew,stretches,start,end,trips,first_met,tolls,lost",
    "1,1,Crowfoot to Dunmere / Dunmere to Crowfoot,00:00,01:00,3,2,7.50,7.50",
    "2,1,Anchor Bay to Brindle,23:00,00:00,1,1,6.90,6.90",
  ]
}

test "each job shows its lost tolls, and they add up to the plan's" {
  tab = open_tab("/")
  expect try_adding(tab, "cd", 4, crew: 1) is none and try_adding(tab, "ke", 3, crew: 1) is none
  expect plan_summary(tab) == "20:00–00:00, 00:00–03:00, 460 trips"
  expect money(tab) == "They pay €3,540.45 in tolls, Tolls lost €2,083.18"
  expect tab.texts(css(".job dl div:last-child > *"))
    == ["Tolls lost", "€1,767.28", "Tolls lost", "€315.90"]
}

test "the plan's labels say whose tolls a job shows, and what the arrows count" {
  tab = open_tab("/?show=plan&jobs=cd-1-4-night")
  expect tab.texts(css(".job dt"))
    == ["Found closed by", "Met first by", "Trips meeting it first pay", "Tolls lost"]
  expect tab.texts(css(".legend")) == [
    "Arrows count the disturbed trips along their whole routes. Stripes are closed, by the jobs in blue.",
  ]
}

test "the download's last column has each job's lost tolls" {
  tab = open_tab("/")
  expect try_loading(tab, four_trips) is none
  expect try_adding(tab, "bc", 1, crew: 1, at: "23:00") is none
  expect try_adding(tab, "dc", 1, crew: 1, at: "00:00") is none
  expect money(tab) == "They pay €11.90 in tolls, Tolls lost €9.60"
  expect download(tab) == [
    "job,crew,stretches,start,end,trips,first_met,tolls,lost",
    "1,1,Brindle to Crowfoot,23:00,00:00,1,1,6.90,4.60",
    "2,1,Dunmere to Crowfoot,00:00,01:00,1,1,5.00,5.00",
  ]

  expect try_changing(tab, 1, [("Start", "01:00, pinned")]) is none
  tab.click("Remove job 2")
  expect money(tab) == "They pay €0.00 in tolls, Tolls lost €0.00"
  expect download(tab)[1..] == ["1,1,Brindle to Crowfoot,01:00,02:00,0,0,0.00,0.00"]
}

test "a downloaded job's stretches are in alphabetical order, and its figures have no commas" {
  tab = open_tab("/?show=plan&jobs=hc.cd.ch.cb-3-10-daylight-08:00")
  cells = download(tab)[1].split(',').list().map(cell => Text(cell))
  expect cells[2]
    == "Crowfoot to Brindle / Crowfoot to Dunmere / Crowfoot to Hawley / Hawley to Crowfoot"
  expect cells.size == 9 and cells[5].size == 4
  expect ["{cells[5]} trips", "{cells[6]} trips", "€{cells[7]}", "€{cells[8]}"]
    == tab.texts(css(".job dd")).map(text => text.replace(",", ""))
}

test "the fullest plan fits a phone, and so does its dialog" {
  everything = Stretch.all.map(stretch => stretch.name).join(".")
  fullest = List.filled_by(8, i => "{everything}-{i % 4 + 1}-3-any_time-{3 * i}:00")
  tab = open_tab("/?show=plan&jobs={fullest.join(",")}")
  expect tab.texts(css(".sign b")) == ["20,000 trips"]
  for width in [320, 360, 390, 550, 1400] {
    tab.resize(width, 800)
    spilling = [
      "html", ".topics [role=tab]", ".sign", ".money", ".classes", ".job", ".job dl", ".timeline",
    ].filter(selector => tab.overflows_horizontally(css(selector)))
    expect spilling == []

    tab.click("Change job 8")
    expect not tab.overflows_horizontally(css("dialog"))
    tab.press("escape")
  }
}

test "the largest sums that a file can give are exact, and fit a phone" {
  set_time_limit(5m)
  tab = open_tab("/?stretches=bc&show=plan&jobs=bc-1-1-night-23:00")
  row = "car,A,D,23:30,00:25:18,10000\n"
  expect try_loading(tab, trip_file(row.repeat(1_000_000))) is none
  tab.resize(320, 800)

  // Each pays €3,327.31 for the first 18.4 of its 55.3 km.
  sums = "They pay €10,000,000,000.00 in tolls, Tolls lost €6,672,690,000.00"
  expect money(tab) == sums
  expect tab.texts(css(".job dd"))[2..] == ["€10,000,000,000.00", "€6,672,690,000.00"]
  expect not [".money", ".job dl"].any(selector => tab.overflows_horizontally(css(selector)))

  open_topic(tab, "closure")
  try_start(tab, "23:00")
  expect money(tab) == sums and not tab.overflows_horizontally(css(".money"))
}

test "clicking at random on a plan breaks nothing" {
  set_time_limit(5m)
  tab = open_tab("/?show=plan&jobs=ih-1-2-night-23:45,hj-1-3-night,km-1-3-night,ab-2-4-any_time")
  expect try_loading(tab, four_trips) is none
  tab.set_frame_rate(4)
  tab.run_random_steps(60)
}

test "a plan of one job has the figures of that closure" {
  set_time_limit(2m)
  tab = open_tab("/?stretches=cd.de&show=closure&length=6&shift=night&sides=both")
  classes: List<Text> = ["694", "292", "549", "77", "21"]
  sums = "They pay €22,634.45 in tolls, Tolls lost €14,136.29"
  expect sign(tab) == "Closed 23:45–05:45, 1,633 trips disturbed"
  expect tab.texts(css(".classes b")) == classes and money(tab) == sums
  arrows = diagram_figures(tab)

  tab.click("Add to plan")
  open_topic(tab, "plan")
  expect plan_summary(tab) == "23:45–05:45, 1,633 trips"
  expect tab.texts(css(".classes b")) == classes and money(tab) == sums
  expect diagram_figures(tab) == arrows
}

test "a job with several faults is refused for its shift, then its crew, and then its stretch" {
  set_time_limit(2m)
  tab = open_tab("/?show=plan&jobs=cd-1-4-night-22:00")
  expect try_adding(tab, "cd", 2, crew: 1, at: "23:00")
    == "That job wasn't added. Crew 1 would be on jobs 1 and 2 at once."
  expect try_adding(tab, "cd", 8, crew: 1, at: "00:00")
    == "That job wasn't added. Job 2 would run outside its shift (Night, 20–06)."
  expect tab.texts(css(".job .period")) == ["22:00–02:00"]
}
