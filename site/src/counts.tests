// Counts of every length, up to the limit on trips, in each place that has a box for one.
import test_tabs { BrowserTab, css, open_tab }
import ./rules/samples { trip_file }
import ./steps { try_loading, try_start }

with test_tabs

const classes: List<Text> = ["car", "van", "truck", "coach", "motorcycle"]
const exits = "BCDEFGHIJKLM"

// The counts are the grid's first row, and take the classes in turn.
fn file_of(counts: [Int]) -> Text {
  var rows = ""
  for i, count in counts {
    rows.add("{classes[i % 5]},A,{exits[i..i + 1]},7:0,8:0,9\n".repeat(count))
  }

  trip_file(rows)
}

fn spilling(tab: BrowserTab, boxes: [Text]) -> List<Text> {
  var found = boxes.filter(selector => tab.overflows_horizontally(css(selector)))
  chart = tab.bounding_box(css(".box:has(.scale)"))
  if tab.bounding_boxes(css(".scale span")).any(label => label.x < chart.x) { found.push(".scale") }
  found
}

fn expect_room_for(counts: [Int], shown: Str) {
  tab = open_tab("/?stretches=ab")
  expect spilling(tab, ["html"]) == []
  expect try_loading(tab, file_of(counts)) is none
  expect tab.texts(css(".cell"))[..counts.size].join(" ") == shown
  for i, count in counts {
    cell = css("#cell-A-{exits[i..i + 1]}")
    expect tab.name_of(cell).contains(": {count.with_commas()} trips")
    expect tab.attribute(cell, "data-tip") == tab.name_of(cell)
  }

  expect_no_spills(tab, [".cell", ".vehicle .count", ".vehicle", ".topics [role=tab]", "html"])

  // A picked cell is bold.
  tab.press_in(css("#cell-A-B"), "enter")
  expect_no_spills(tab, [".cell"])

  tab.press_in(css("[role=tab]:has(#answer-closure)"), "enter")
  try_start(tab, "07:00")
  expect_no_spills(tab, [".classes", ".classes li", ".sign", "html"])
}

fn expect_no_spills(tab: BrowserTab, boxes: [Text]) {
  for width in [320, 360, 390, 550, 1400] {
    tab.resize(width, 900)
    expect spilling(tab, boxes).map(selector => "{selector} at {width}") == []
  }
}

test "counts of every length fit, and are exact up to 9,999" {
  set_time_limit(5m)
  expect_room_for(
    [9999, 10_000, 10_499, 10_500, 888, 99_500, 188_888, 200_000, 200_000, 200_000],
    shown: "9999 10k 10k 11k 888 100k 189k 200k 200k 200k",
  )
}

test "the largest counts fit" {
  set_time_limit(5m)
  (count, shown) = each((999_499, "999k"), (1_000_000, "1M"))
  expect_room_for([count], shown)
}
