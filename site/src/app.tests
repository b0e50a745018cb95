import test_tabs { BrowserTab, css, open_tab, role, wait }
import ./rules/clock
import ./rules/traffic
import ./rules/trip { Ticket }
import ./steps { open_six_trips, open_topic }

with test_tabs

fn figure(tab: BrowserTab, stretch: Str) -> Text {
  tab.texts(css("#stretch-{stretch} .figure")).join("")
}

// Counts the made-up tickets from one part of the motorway to another, without using any route.
fn tickets_between(entries: Str, exits: Str) -> Text {
  traffic.tickets(seed: 1)
    .count(ticket => entries.contains(ticket.entry.letter) and exits.contains(ticket.exit.letter))
    .with_commas()
}

test "the diagram starts with the whole day's traffic, in each direction" {
  tab = open_tab("/")
  expect figure(tab, "cd") == tickets_between("ABCHIJ", "DEFGKLM")
  expect figure(tab, "dc") == tickets_between("DEFGKLM", "ABCHIJ")
}

test "picking stretches keeps the trips that crossed them all" {
  tab = open_tab("/")
  tab.click("Crowfoot → Dunmere")
  expect figure(tab, "ek") == tickets_between("ABCHIJ", "KLM") and figure(tab, "dc") == ""
  tab.press_in("Hawley → Crowfoot", "enter")
  expect figure(tab, "ek") == tickets_between("HIJ", "KLM") and figure(tab, "bc") == ""
  expect tab.texts(css(".chip")) == ["Hawley → Crowfoot", "Crowfoot → Dunmere"]

  tab.click("Remove Crowfoot → Dunmere")
  expect figure(tab, "cb") == tickets_between("HIJ", "AB")
  tab.click("Clear all")
  expect tab.is_visible("Click a stretch, or several.")
}

// An arrow's path is "M x y v WIDTH …".
fn arrow_width(tab: BrowserTab, stretch: Str) -> Text {
  (tab.attribute(css("#stretch-{stretch} .flow"), "d") else "").words().list()[4]
}

test "an arrow is as wide as its figure" {
  tab = open_six_trips()
  expect ["cd", "de", "dc", "km"].map(name => arrow_width(tab, name))
    == ["19.0", "14.3", "4.8", "0.0"]
}

test "a stretch's tooltip has its whole day's trips, whatever is picked" {
  tab = open_six_trips()
  tab.click("Anchor Bay → Brindle")
  expect tab.attribute(css("#stretch-cd"), "data-tip")
    == "Crowfoot → Dunmere · 14.2 km · 4 trips a day in all"
}

// This closes Brindle → Crowfoot and Dunmere → Eastgate, and uses none of the page's own rules.
test "the best closure is the one that a search by hand finds" {
  tickets = traffic.tickets(seed: 1)
  arrivals = tickets.map(arrivals_by_hand).filter(times => not times.is_empty())
  counts = List.filled_by(96, slot => {
    arrivals.count(times => times.any(time => (time + 86_400 - slot * 900) % 86_400 < 3 * 3600))
  })

  fewest = counts.min() else 0
  slot = counts.find(fewest) else 0

  tab = open_tab("/?stretches=bc.de&show=closure&length=3")
  expect tab.texts(css(".sign > *")) == [
    "Closed {clock.text(slot * 900)}–{clock.text(slot * 900 + 3 * 3600)}",
    "{fewest} trips disturbed",
  ]
}

// How far each junction is from Crowfoot, in meters.
table from_crowfoot(letter: Str) -> Int {
  "A"  => 41_100
  "B"  => 22_700
  "C"  => 0
  "D"  => 14_200
  "E"  => 25_800
  "F"  => 52_100
  "G"  => 83_600
  "H"  => 16_900
  "I"  => 41_000
  "J"  => 29_700
  "K"  => 41_100
  "L"  => 50_800
  else => 60_700
}

fn arrivals_by_hand(ticket: Ticket) -> List<Int> {
  (entry, exit) = (ticket.entry.letter, ticket.exit.letter)
  to_crowfoot = if entry == "D" { -14_200 } else { from_crowfoot(entry) }
  whole = F64(to_crowfoot + from_crowfoot(exit))

  var distances = List<Int>()
  if "AB".contains(entry) and not "AB".contains(exit) { distances.push(to_crowfoot - 22_700) }
  if "ABCDHIJ".contains(entry) and "EFGKLM".contains(exit) { distances.push(to_crowfoot + 14_200) }
  distances.map(
    meters => ticket.entered
      + (F64(ticket.seconds * meters) / whole).round().to_int_clamped(0, 86_400)
  )
}

test "every question fits a phone" {
  tab = open_tab("/?stretches=ab.bc.cd")
  tab.resize(360, 740)
  for topic in ["journeys", "tolls", "closure"] {
    open_topic(tab, topic)
    expect not tab.overflows_horizontally(css("html"))
    if topic == "tolls" { expect not tab.overflows_horizontally(css(".shares")) }
  }

  expect tab.count(css(".layout-tall")) == 1
}

test "clicking at random breaks nothing" {
  set_time_limit(5m)
  tab = open_six_trips()
  tab.set_frame_rate(4)
  tab.run_random_steps(80)
}

fn is_under_tabs(tab: BrowserTab) -> Bool {
  tab.bounding_box(css(":focus")).overlaps(tab.bounding_box(css(".topics")))
}

test "in a short window, the stretch that Tab reaches isn't hidden under the questions" {
  tab = open_tab("/")
  tab.resize(1100, 500)
  tab.press_in("The airport spur", "tab")
  expect tab.is_focused("Anchor Bay → Brindle") and not is_under_tabs(tab)
}

test "in one column, nothing that Tab reaches is under the questions" {
  set_time_limit(5m)
  (width, height) = each((1100, 500), (960, 600), (700, 450), (390, 700))
  tab = open_tab("/")
  tab.resize(width, height)

  // The questions only stick while they're below what's in sight, so they can't cover what follows.
  tab.focus("Copy link")
  while tab.count(css(".topics :focus")) == 0 {
    expect not is_under_tabs(tab)
    tab.press("tab")
  }
}

test "the pointer goes through every kind of tooltip, to what's under it" {
  tab = open_six_trips()
  tab.resize(1400, 900)
  for selector in [
    "#stretch-dc",
    "#cell-B-D",
    ".grid thead th:nth-child(3)",
    "#hour-7",
    "#class-car",
  ] {
    tab.hover(css(selector))
    wait(1s)
    (tip, page) = (tab.bounding_box(role(:tooltip)), tab.bounding_box(css("html")))
    tab.point_at(css("html"), tip.x + tip.width / 2.0 - page.x, tip.y + tip.height / 2.0 - page.y)
    expect tab.count(css(":has([role=tooltip])[popover]:hover")) == 0
  }
}
