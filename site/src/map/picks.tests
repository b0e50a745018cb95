import test_tabs { BoundingBox, css, open_tab }
import ../steps { open_six_trips, open_topic }

with test_tabs

table Pick | control: Str   | chip: Str {
  stretch  | "#stretch-cd"  | "Crowfoot → Dunmere"
  journey  | "#cell-A-E"    | "Anchor Bay to Eastgate"
  class    | "#class-truck" | "Trucks"
  hour     | "#hour-8"      | "08:00–09:00"
}

test "any picks show under every question, and taking them back there leaves every trip" {
  set_time_limit(5m)
  topic = each("journeys", "tolls", "closure")
  tab = open_six_trips()
  for subset in 1..1 << Pick.all.size {
    picks = Pick.all.filter(pick => (subset >> Int(pick)) % 2 == 1)
    open_topic(tab, "journeys")
    for pick in picks { tab.click(css(pick.control)) }

    open_topic(tab, topic)
    expect tab.texts(css(".chip.picked")).size == picks.size
    for pick in reverse picks { tab.click(css(".chip.picked", showing: pick.chip)) }
    expect tab.texts(css(".answer")) == ["6 trips", "€39.22", "Pick a stretch", "0 jobs"]
  }
}

fn is_within(inner: BoundingBox, outer: BoundingBox) -> Bool {
  outer.x <= inner.x <= outer.x + outer.width - inner.width
    and outer.y <= inner.y <= outer.y + outer.height - inner.height
}

test "however much is picked, no class, hour or journey is pushed out of sight" {
  tab = open_tab(
    "/?stretches=ab.bc.cd.de.ef.fg&journey=anchor_bay.greypass&classes=car.van.truck.coach&hours=0.2.4.6.8.10.12.14.16.18.20.22"
  )
  tab.resize(each(1400, 700, 360), 800)
  for topic in ["journeys", "tolls", "closure"] {
    open_topic(tab, topic)
    bar = tab.bounding_box(css(".pick-bar"))
    chips = tab.bounding_boxes(css(".chip:not(.of-stretch)"))
    expect chips.count(chip => is_within(chip, bar)) == 6
    expect not tab.overflows_horizontally(css(".chip"))
  }
}

test "the diagram stays where it is while stretches are picked" {
  tab = open_tab("/")
  tab.resize(each(1400, 360), 1100)
  top = tab.bounding_box(css(".diagram")).y
  for name in ["ab", "bc", "cd", "de", "ef", "fg"] {
    tab.press_in(css("#stretch-{name}"), "enter")
    expect tab.bounding_box(css(".diagram")).y == top
  }
}
