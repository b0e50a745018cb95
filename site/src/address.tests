import random { Rng }
import test_tabs { BrowserTab, css, open_tab }
import ./steps { open_topic, sign, try_adding, try_start }

with test_tabs

test "a reload keeps the whole question, and its answers" {
  tab = open_tab("/")
  tab.click("Port to the border")
  tab.click(css("#class-truck"))
  tab.click(css("#hour-1"))
  tab.click(css("#cell-A-G"))
  chips = tab.texts(css(".chip"))
  open_topic(tab, "closure")
  tab.type("The work takes", "6")
  tab.click("Day, 07–19")
  tab.click("Close both directions")
  expect tab.address()
    == "/?stretches=ab.fg&journey=anchor_bay.greypass&classes=truck&hours=1&show=closure&length=6&shift=daylight&sides=both"

  answers = tab.texts(css(".answer, .sign"))
  tab.reload()
  expect tab.texts(css(".answer, .sign")) == answers
  open_topic(tab, "journeys")
  expect tab.texts(css(".chip")) == chips and chips.size == 5
}

test "a mangled address keeps what can be read" {
  tab = open_tab(
    "/?stretches=cd.zz.cd&hours=24.-1.x&journey=brindle.brindle&length=99&show=nothing"
  )
  expect tab.texts(css(".chip")) == ["Crowfoot → Dunmere"]
  expect tab.address() == "/?stretches=cd"
}

test "a pick that's repeated in the address counts once" {
  tab = open_tab("/?classes=van.car.van&hours=7.8.7")
  expect tab.texts(css(".chip")) == ["Vans", "Cars", "Entering 07:00–09:00"]
  expect tab.address() == "/?classes=van.car&hours=7.8"
}

test "the link that's copied has the question" {
  tab = open_tab("/")
  tab.click("Copy link")
  fresh = tab.copied() else ""
  expect fresh.starts_with("http") and fresh.ends_with("/")
  tab.click("The airport spur")
  tab.click("Copy link")
  expect tab.is_visible("The link is copied.") and tab.copied() == "{fresh}?stretches=hj"
}

test "a link and a reload keep the start that's being tried" {
  tab = open_tab("/?stretches=cd&show=closure")
  try_start(tab, "12:00")
  at_noon = "Closed 12:00–16:00, 892 trips disturbed"
  expect sign(tab) == at_noon
  expect sign(open_tab(tab.address(), browser: "colleague")) == at_noon
  tab.reload()
  expect sign(tab) == at_noon
}

test "a link's start is dropped when the question changes, or if it isn't on a quarter hour" {
  tab = open_tab("/?stretches=cd&show=closure&start=23:45")
  expect tab.texts(css(".sign b")) == ["Closed 23:45–03:45"]
  expect tab.address() == "/?stretches=cd&show=closure&start=23:45"
  tab.click("Close both directions")
  tab.click("Close both directions")
  expect tab.texts(css(".sign b")) == ["Closed 02:30–06:30"]
  expect tab.address() == "/?stretches=cd&show=closure"

  for start in ["12:05", "24:00", "48"] {
    tab.visit("/?stretches=cd&show=closure&start={start}")
    expect tab.texts(css(".sign b")) == ["Closed 02:30–06:30"]
    expect tab.address() == "/?stretches=cd&show=closure"
  }
}

test "a link and a reload keep the plan, with its pins" {
  set_time_limit(2m)
  tab = open_tab("/")
  expect try_adding(tab, "cd", 3, crew: 4, shift: "Any time", at: "00:00", is_both_ways: true)
    is none
  expect try_adding(tab, "ab fg", 10, crew: 2) is none
  tab.click("Clear all")
  tab.click("Copy link")
  expect (tab.copied() else "").ends_with("&jobs=cd.dc-4-3-any_time-00:00,ab.fg-2-10-night")

  shown = tab.texts(css("main"))
  tab.reload()
  expect tab.texts(css("main")) == shown and tab.count(css(".toast")) == 0
}

test "a link's job that can't be read is left out whole, with a notice" {
  set_time_limit(2m)
  tab = open_tab("/")
  for bad in [
    "", "cd", "cd-1-4", "-1-4-night", "cd.zz-1-4-night", "cd.-1-4-night", "cd-0-4-night",
    "cd-5-4-night", "cd-1-0-night", "cd-1-11-night", "cd-1-4-dusk", "cd-1-4-night-",
    "cd-1-4-night-23:50", "cd-1-4-night-24:00", "cd-1-4-night-23:45-1",
  ] {
    tab.visit("/?jobs=ab.ab-1-2-night,{bad},de-2-1-daylight-07:00")
    expect tab.address() == "/?jobs=ab-1-2-night,de-2-1-daylight-07:00"
    expect tab.is_visible("Left out 1 job of the link's 3. Its job 2 can't be read.")
  }
}

test "a link's jobs are taken in order, and those that would be refused are left out" {
  free = "ab-1-4-night,bc-1-4-night"
  tab = open_tab("/?jobs={free},cd-1-4-night,cd-2-4-night,de-3-1-night,de-3-1-night-12:00")
  expect tab.address() == "/?jobs={free},cd-2-4-night"
  expect tab.has_text(
    css(".toast"),
    "Left out 3 jobs of the link's 6. Its job 3 was refused. Crew 1 would have 12",
  )

  pinned = List.filled_by(9, hour => "ab-1-1-any_time-0{hour}:00")
  tab.visit("/?jobs={pinned.join(",")}")
  expect tab.address() == "/?jobs={pinned[..8].join(",")}"
  expect tab.has_text(css(".toast"), "Its job 9 was refused. A plan has at most 8 jobs.")
}

fn click_one(tab: BrowserTab, edit rng: Rng, targets: [Text]) {
  tab.click(targets[rng.below(targets.size)])
}

// Uses one of the controls that ask the question, among those that are showing.
fn ask_something(tab: BrowserTab, edit rng: Rng) {
  if tab.count(css(".starts")) == 0 {
    match rng.below(5) {
      0 => click_one(tab, edit rng, ["Anchor Bay → Brindle", "Crowfoot → Dunmere"])
      1 => tab.click(css("#hour-{rng.below(24)}"))
      2 => click_one(tab, edit rng, [css("#class-car"), css("#class-truck")])
      3 => {
        open_topic(tab, "journeys")
        click_one(tab, edit rng, [css("#cell-A-G"), css("#cell-C-D")])
      }
      else => open_topic(tab, "closure")
    }
  } else {
    match rng.below(6) {
      0 => click_one(tab, edit rng, ["Dunmere → Eastgate", "Close both directions"])
      1 => click_one(tab, edit rng, ["Any time", "Night, 20–06", "Day, 07–19"])
      2 => tab.type("The work takes", "{1 + rng.below(10)}")
      3 | 4 => tab.type("Start of the closure", "{rng.below(96)}")
      else => open_topic(tab, "tolls")
    }
  }
}

test "whatever has been asked, its link shows someone else the same page" {
  set_time_limit(5m)
  var rng = random.new(1)
  tab = open_tab(each("/?stretches=cd", "/?stretches=bc&show=closure"))
  colleague = open_tab("/", browser: "colleague")
  for _ in 0..20 {
    ask_something(tab, edit rng)
    colleague.visit(tab.address())
    expect colleague.texts(css("main")) == tab.texts(css("main"))
  }
}
