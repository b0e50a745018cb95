import test_tabs { BrowserTab, css, open_tab }

with test_tabs

test "a click on the tail of Crowfoot → Brindle takes that stretch back, and picks no other" {
  tab = open_tab("/?stretches=cb")
  tab.point_at(css(".diagram"), 334.0, 309.0)
  tab.pointer_down()
  tab.pointer_up()
  expect tab.texts(css(".chip.picked")) == []
}
