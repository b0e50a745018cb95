import test_tabs { BrowserTab, css, open_tab }
import ./rules/traffic

with test_tabs

fn figure(tab: BrowserTab, stretch: Str) -> Text {
  tab.texts(css("#stretch-{stretch} .figure")).join("")
}

// Counts the made-up tickets from one part of the motorway to another, without using any route.
fn tickets_between(entries: Str, exits: Str) -> Text {
  traffic.tickets(seed: 1)
    .count(ticket => entries.contains(ticket.entry.letter) and exits.contains(ticket.exit.letter))
    .with_commas()
}

test "the diagram starts with the whole day's traffic, in each direction" {
  tab = open_tab("/")
  expect figure(tab, "cd") == tickets_between("ABCHIJ", "DEFGKLM")
  expect figure(tab, "dc") == tickets_between("DEFGKLM", "ABCHIJ")
}

test "picking stretches keeps the trips that crossed them all" {
  tab = open_tab("/")
  tab.click("Crowfoot → Dunmere")
  expect figure(tab, "ek") == tickets_between("ABCHIJ", "KLM") and figure(tab, "dc") == ""
  tab.press_in("Hawley → Crowfoot", "enter")
  expect figure(tab, "ek") == tickets_between("HIJ", "KLM") and figure(tab, "bc") == ""
  expect tab.texts(css(".chip")) == ["Hawley → Crowfoot", "Crowfoot → Dunmere"]

  tab.click("Remove Crowfoot → Dunmere")
  expect figure(tab, "cb") == tickets_between("HIJ", "AB")
  tab.click("Clear all")
  expect tab.is_visible("Click a stretch, or several.")
}
