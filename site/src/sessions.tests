// Clicks at random on the page and on the model, and compares their figures after every step. The
// rules are proved, so what this looks for is a page that asks them the wrong question, or shows
// the wrong part of their answer.
import random { Rng }
import test_tabs { BrowserTab, becomes_true, css, open_tab }
import ./model { Drive, Job, Picks, best_start, classes, stopped, time_text }
import ./rules/network { Stretch }
import ./steps { diagram_figures, load, open_topic, percent_in, try_adding, try_changing }
import ./words

with test_tabs

const shifts: List<Text> = ["Any time", "Night, 20–06", "Day, 07–19"]
const stretch_names: List<Text> = Stretch.all.map(stretch => Text(stretch.name))

data Session {
  drives: List<Drive> = [],
  picks: Picks = Picks {},
  hours: Int = 4,
  shift: Text = "Any time",
  closes_both_sides: Bool = false,
}

fn Session.closed(self) -> List<Text> {
  stretch_names.filter(name => {
    @picks.stretches.has(name)
      or (@closes_both_sides and @picks.stretches.has(model.reversed(name)))
  })
}

fn toggled<T: Equal + Copy + Owned>(items: List<T>, item: T) -> List<T> {
  if items.has(item) { items.filter(other => other != item) } else { items + [item] }
}

fn Session.load_drives(edit self, tab: BrowserTab, edit rng: Rng, count: Int) {
  @drives = []
  for number in 1..=count { @drives.push(model.random_drive(edit rng, number)) }
  tab.click("Trip data")
  load(tab, model.file_of(@drives))

  // The toast lies over the grid's last row.
  expect becomes_true(1m, () => not tab.is_visible("Loaded {count} trips."))
}

fn Session.click_stretch(edit self, tab: BrowserTab, name: Text) {
  tab.press_in(css("#stretch-{name}"), "enter")
  @picks.stretches = toggled(@picks.stretches, name)
}

// Most picks are of something that a kept trip has, so that there are usually trips left to count.
fn Session.pick(edit self, tab: BrowserTab, edit rng: Rng) {
  kept = @picks.kept(@drives)
  from = if kept.is_empty() or rng.below(4) == 0 { copy @drives } else { kept }
  drive = from[rng.below(from.size)]
  match rng.below(8) {
    0 => {
      tab.click(css("#cell-{drive.journey()}"))
      @picks.journey = if @picks.journey == drive.journey() { none } else { drive.journey() }
    }
    1 | 2 => {
      tab.click(css("#class-{drive.class}"))
      @picks.classes = toggled(@picks.classes, drive.class)
    }
    3 | 4 => {
      hour = @picks.hour_of(drive)
      tab.click(css("#hour-{hour}"))
      @picks.hours = toggled(@picks.hours, hour)
    }
    else => @click_stretch(tab, drive.crossings[rng.below(drive.crossings.size)].stretch)
  }
}

fn Session.change_works(edit self, tab: BrowserTab, edit rng: Rng) {
  @hours = 1 + rng.below(10)
  tab.type("The work takes", "{@hours}")
  @shift = shifts[rng.below(3)]
  tab.click(@shift)
  if rng.below(2) == 0 {
    tab.click("Close both directions")
    @closes_both_sides = not @closes_both_sides
  }
}

fn tolls(drives: [Drive]) -> Text { words.euros(drives.sum(drive => drive.toll)) }

fn trips_and_tolls(drives: [Drive]) -> Text { "{words.trip_count(drives.size)}, {tolls(drives)}" }

fn class_counts(drives: [Drive]) -> List<Text> {
  classes.map(class => "{drives.count(drive => drive.class == class)}")
}

fn arrows(drives: [Drive]) -> Text {
  stretch_names
    .map(name => (name, drives.count(drive => drive.crosses(name))))
    .filter(arrow => arrow.1 > 0)
    .map(arrow => "{arrow.0} {arrow.1}")
    .join(", ")
}

// What follows the colon in an element's label.
fn label_figures(tab: BrowserTab, selector: Str) -> Text {
  (tab.attribute(css(selector), "aria-label") else "").cut_text(": ").1 else "missing"
}

fn Session.check_journeys(self, tab: BrowserTab) {
  kept = @picks.kept(@drives)
  expect tab.texts(css(".answer"))[..2] == [words.trip_count(kept.size), tolls(kept)]
  expect diagram_figures(tab) == arrows(kept)
  expect tab.texts(css(".vehicle .count"))
    == class_counts(Picks { ..@picks, classes: [] }.kept(@drives))

  at_any_hour = Picks { ..@picks, hours: [] }.kept(@drives)
  for hour in 0..24 {
    count = at_any_hour.count(drive => @picks.hour_of(drive) == hour)
    expect label_figures(tab, "#hour-{hour}") == words.trip_count(count)
  }

  if not @picks.stretches.is_empty() { check_entry_marks(tab, at_any_hour) }
  if not kept.is_empty() and @picks.journey is none { check_most_common(tab, kept) }

  on_any_journey = Picks { ..@picks, journey: none }.kept(@drives)
  expect tab.texts(css(".cell")).sum(text => text.to_int() else 0) == on_any_journey.size
  for journey in Set.of(on_any_journey.map(drive => drive.journey())) {
    cell = on_any_journey.filter(drive => drive.journey() == journey)
    expect label_figures(tab, "#cell-{journey}") == trips_and_tolls(cell)
  }
}

fn check_entry_marks(tab: BrowserTab, drives: [Drive]) {
  top = tab.texts(css(".hours .scale span"))[0].to_int() else panic("a scale has numbers")
  for hour in Set.of(drives.map(drive => drive.entered / 3600)) {
    count = drives.count(drive => drive.entered / 3600 == hour)
    expect percent_in(tab, "#hour-{hour} .entries") == (200 * count + top) / (2 * top)
  }
}

fn check_most_common(tab: BrowserTab, kept: [Drive]) {
  most = kept.map(drive => kept.count(other => other.journey() == drive.journey())).max() else 0
  expect tab.has_text(css(".summary"), ", with {words.percent(most, kept.size)} of the trips")
}

fn Session.check_tolls(self, tab: BrowserTab) {
  kept = @picks.kept(@drives)
  crossings = kept.flat_map(drive => drive.crossings)
  shares = stretch_names
    .map(name => crossings.filter(it => it.stretch == name))
    .filter(found => not found.is_empty())
    .map(found => found.sum(it => it.cents))

  expect tab.texts(css(".shares .amount"))
    == shares.sorted().reversed().map(cents => words.euros(cents))
  expect tab.texts(css(".tickets .row-link"))
    == kept[..min(kept.size, 10)].map(drive => "No. {drive.number}")
  if kept.is_empty() { return }

  expect tab.texts(css(".total b")) == [tolls(kept)]
  earned = crossings.filter(it => @picks.stretches.has(it.stretch)).sum(it => it.cents)
  expect tab.texts(css(".summary b"))
    == if @picks.stretches.is_empty() { [] } else { [words.euros(earned)] }
}

// Pauses the replay a minute or so after one of the lit trips has entered.
fn Session.check_replay(self, tab: BrowserTab, lit: [Drive]) {
  minute = ((lit.first()?.entered else 0) / 60 + 1) % 1440
  tab.click("Watch the day")
  tab.click("Pause")
  tab.type("Time of day", "{minute}")
  on_road = @drives.filter(drive => drive.is_on_road(minute * 60))
  expect tab.texts(css(".on-road"))
    == ["{on_road.count(drive => lit.has(drive))} of {on_road.size} on the road"]
  tab.click("End the replay")
}

fn Session.period_text(self, start: Int) -> Text {
  "{time_text(start * 900)}–{time_text(start * 900 + @hours * 3600)}"
}

fn Session.check_entry_times_warning(self, tab: BrowserTab, best: Int) {
  closed = @closed()
  hasty = best_start(@drives.map(drive => drive.without_travel_time()), closed, @shift, @hours)
  extra = stopped(@drives, closed, hasty, @hours).size - stopped(@drives, closed, best, @hours).size
  if extra == 0 {
    expect tab.count(css(".hasty")) == 0
  } else {
    expect tab.has_text(css(".hasty"), "close it {@period_text(hasty)} and disturb {extra} more")
  }
}

fn Session.check_closure(self, tab: BrowserTab, start: Int) {
  closed = @closed()
  found = stopped(@drives, closed, start, @hours)
  expect stretch_names.filter(name => tab.count(css("#stretch-{name}.closed")) == 1) == closed
  expect tab.texts(css(".sign > *"))
    == ["Closed {@period_text(start)}", "{words.trip_count(found.size)} disturbed"]
  expect diagram_figures(tab) == arrows(found)
  expect tab.texts(css(".classes b")) == class_counts(found)
  expect tab.is_visible("They pay {tolls(found)} in tolls")
  expect tab.is_visible("Tolls lost {words.euros(model.lost(@drives, closed, start, @hours))}")
  if closed.size == 1 { return }

  var rows = List<Text>(), meetings = 0
  for name in closed {
    count = stopped(@drives, [name], start, @hours).size
    stretch = Stretch.from_name(name) else panic("it's a stretch")
    rows.push("Trips that find {stretch.title()} closed {count}")
    meetings += count
  }

  rows.push("Already counted at another closed stretch −{meetings - found.size}")
  rows.push("Trips disturbed {found.size}")
  expect tab.texts(css(".meetings > *")).chunks(2).map(row => row.join(" ")).sorted()
    == rows.sorted()
}

test "the page's figures are the model's, whatever is clicked" {
  set_time_limit(5m)
  var rng = random.new(each(1, 2, 3)), session = Session {}
  tab = open_tab("/")
  for round in 0..8 {
    // A new file comes while the last round's picks are still there.
    if round % 4 == 0 {
      session.load_drives(tab, edit rng, count: if round == 0 { 150 } else { 30 })
    }

    open_topic(tab, "journeys")
    session.check_journeys(tab)
    if session.picks != Picks {} {
      tab.click("Clear all")
      session.picks = Picks {}
    }

    for _ in 0..4 {
      session.pick(tab, edit rng)
      session.check_journeys(tab)
    }

    open_topic(tab, "tolls")
    session.check_tolls(tab)
    session.check_replay(tab, session.picks.kept(session.drives))

    // The stretches of a closure needn't be on one route.
    open_topic(tab, "closure")
    if rng.below(2) == 0 { session.click_stretch(tab, stretch_names[rng.below(24)]) }
    session.change_works(tab, edit rng)
    if session.closed().is_empty() { continue }
    best = best_start(session.drives, session.closed(), session.shift, session.hours)
    session.check_closure(tab, best)
    session.check_entry_times_warning(tab, best)
    tried = rng.below(96)
    tab.type("Start of the closure", "{tried}")
    session.check_closure(tab, tried)
    session.check_replay(tab, stopped(session.drives, session.closed(), tried, session.hours))
    if tab.is_visible("Use the best") { tab.click("Use the best") }
  }
}

fn Session.check_plan(self, tab: BrowserTab, jobs: [Job], starts: [Int]) {
  found = @drives.filter(drive => drive.first_job(jobs, starts) is not none)
  expect tab.count(css(".job")) == jobs.size
  expect tab.texts(css(".sign b")) == [words.trip_count(found.size)]
  expect tab.texts(css(".classes b")) == class_counts(found)
  expect tab.is_visible("They pay {tolls(found)} in tolls")
  expect tab.is_visible("Tolls lost {words.euros(model.lost_to_plan(@drives, jobs, starts))}")
  expect diagram_figures(tab) == arrows(found)

  for i, job in jobs {
    first = found.filter(drive => drive.first_job(jobs, starts) == i)
    expect tab.texts(css("#job-{i + 1} :is(.period, .badge, dd)")) == [
      Session { hours: job.hours }.period_text(starts[i]),
      if job.pin is none { "Free" } else { "Pinned" },
      words.trip_count(stopped(@drives, job.stretches, starts[i], job.hours).size),
      words.trip_count(first.size),
      tolls(first),
      words.euros(model.lost_to_plan(first, jobs, starts)),
    ]
    expect tab.count(css("#crew-{job.crew} #hours-of-job-{i + 1}")) == 1
  }
}

// Asks the page for one change to the plan. Returns the jobs that were asked for, and whether the
// page refused them.
fn Session.change_plan(self, tab: BrowserTab, edit rng: Rng, jobs: [Job]) -> (List<Job>, Bool) {
  var asked: List<Job> = jobs
  job = model.random_job(edit rng, @drives)
  start = job.pin.map(pin => time_text(pin * 900))
  if jobs.size < 2 or rng.below(2) == 0 {
    problem = try_adding(tab, job.stretches.join(" "), job.hours, job.crew, job.shift, at: start)
    return (asked + [job], problem is not none)
  }

  i = rng.below(jobs.size)
  if rng.below(4) == 0 {
    tab.click("Remove job {i + 1}")
    _ = asked.remove(i)
    return (asked, false)
  }

  asked[i] = Job { ..job, stretches: jobs[i].stretches }
  option = start.map(time => "{time}, pinned") else "Free: the plan chooses"
  problem = try_changing(tab, i + 1, [
    ("Crew", "Crew {job.crew}"),
    ("Length", words.hour_count(job.hours)),
    ("Shift", job.shift),
    ("Start", option),
  ])
  (asked, problem is not none)
}

test "the plan's starts, figures and refusals are the model's, however it's changed" {
  set_time_limit(5m)
  var rng = random.new(each(1, 2)), session = Session {}, jobs = List<Job>()
  tab = open_tab("/")
  for round in 0..16 {
    if round % 8 == 0 { session.load_drives(tab, edit rng, count: 60) }

    (asked, is_refused) = session.change_plan(tab, edit rng, jobs)
    var starts = model.best_starts(session.drives, asked)
    expect is_refused == (starts is none)
    if is_refused { starts = model.best_starts(session.drives, jobs) } else { jobs = asked }
    if not jobs.is_empty() {
      session.check_plan(tab, jobs, starts else panic("they had room"))
    }
  }
}
