import test_tabs { BrowserTab, css, open_tab }
import ../rules/samples { trip_file }
import ../steps { load }

with test_tabs

test "a click on the tail of Crowfoot → Brindle takes that stretch back, and picks no other" {
  tab = open_tab("/?stretches=cb")
  tab.point_at(css(".diagram"), 334.0, 309.0)
  tab.pointer_down()
  tab.pointer_up()
  expect tab.texts(css(".chip.picked")) == []
}

// The corners of the arrow that's drawn, moved just inside it, as (along, aside). Its path is
// "M tail middle v width H neck v barb L tip middle Z".
fn arrow_corners(tab: BrowserTab, stretch: Stretch) -> List<(F64, F64)> {
  path = tab.attribute(css("#stretch-{stretch.name} .flow"), "d") else ""
  [tail, middle, width, neck, barb, tip, _] =
    path.words().list().filter_map(it => it.to_float()) else panic("an arrow has seven numbers")
  [
    (tail + 1.5, middle + 1.5),
    (tail + 1.5, middle + width - 1.5),
    (neck + 1.5, middle + width + barb - 3.0),
    (tip - 4.0, middle + 1.5),
  ]
}

test "every corner of every arrow belongs to its own stretch, in both layouts" {
  set_time_limit(5m)
  (layout, window_width) = each((Layout.wide, 1400), (Layout.tall, 600))
  tab = open_tab("/")
  tab.resize(window_width, 1300)

  // With one trip on each stretch, every arrow is at its widest.
  rows = Stretch.all.map(it => "car,{it.from.letter},{it.to.letter},07:00,07:10,1")
  tab.click("Trip data")
  load(tab, trip_file(rows.join("\n")))

  for stretch in Stretch.all {
    for (along, aside) in arrow_corners(tab, stretch) {
      point = layout.line(stretch).at(along, aside)
      tab.point_at(css(".diagram"), point.x, point.y)
      expect tab.attribute(css(".stretch:hover"), "id") == "stretch-{stretch.name}"
    }
  }
}
