import test_tabs { BrowserTab, css, role, wait }
import ../steps { diagram_figures, fifty_made_up_days, open_six_trips, style_of, try_loading }

with test_tabs

fn row(tab: BrowserTab, number: Int) -> Text {
  tab.texts(css(".grid tbody tr:nth-child({number}) td"))
    .map(cell => if cell == "" { "." } else { cell })
    .join("")
}

test "entries are rows and exits are columns, and only the kept trips are counted" {
  tab = open_six_trips()
  expect [1, 3, 4, 10].map(number => row(tab, number))
    == ["....1........", "...2.........", "..1..1.......", "....1........"]
  expect tab.attribute(css("#cell-C-D"), "aria-label") == "Crowfoot to Dunmere: 2 trips, €2.84"
  tab.click("Dunmere → Eastgate")
  expect [1, 3, 4, 10].map(number => row(tab, number))
    == ["....1........", ".............", ".....1.......", "....1........"]
}

test "clicking a cell keeps its journey, and clicking it again lets the others back" {
  tab = open_six_trips()
  all = diagram_figures(tab)
  tab.click(css("#cell-J-E"))
  expect diagram_figures(tab) == "cd 1, de 1, hc 1, jh 1" and row(tab, 3) == "...2........."
  expect tab.texts(css(".chip")) == ["Jetfield to Eastgate"]
  tab.click(css("#cell-J-E"))
  expect diagram_figures(tab) == all
}

test "pointing at a cell traces its route, until the pointer leaves" {
  tab = open_six_trips()
  tab.hover(css("#cell-I-B"))
  expect tab.count(css(".traced")) == 3
  expect tab.count(css("#stretch-ih.traced, #stretch-hc.traced, #stretch-cb.traced")) == 3
  tab.hover(css("h1"))
  expect tab.count(css(".traced")) == 0
}

test "the arrow keys step over the diagonal, and stop at the edge" {
  tab = open_six_trips()
  tab.press_in(css("#cell-A-B"), "left")
  expect tab.is_focused(css("#cell-A-B"))
  tab.press("down")
  expect tab.is_focused(css("#cell-C-B"))
  tab.press("right")
  tab.press("enter")
  expect diagram_figures(tab) == "cd 2"
}

test "a cell's color goes by its trips, and not by their tolls" {
  tab = open_six_trips()
  expect style_of(tab, "#cell-C-D") == "--heat:1;" and style_of(tab, "#cell-A-B") == "--heat:0;"
  expect style_of(tab, "#cell-A-E").starts_with("--heat:0.707")
}

test "a cell can be clicked while the tooltip of the one above it is showing" {
  tab = open_six_trips()
  tab.resize(1400, 900)
  tab.hover(css("#cell-B-D"))
  wait(1s)
  below = tab.bounding_box(css("#cell-C-D"))
  expect tab.bounding_box(role(:tooltip)).overlaps(below)
  tab.point_at(css("#cell-C-D"), below.width / 2.0, below.height / 2.0)
  tab.pointer_down()
  tab.pointer_up()
  expect tab.texts(css(".chip")) == ["Crowfoot to Dunmere"]
}

test "with a million trips, each count fits its cell, and its tooltip has it exactly" {
  set_time_limit(5m)
  tab = open_six_trips()
  expect not tab.overflows_horizontally(css(".cell"))
  expect try_loading(tab, fifty_made_up_days()) is none
  for width in [360, 1400] {
    tab.resize(width, 900)
    expect not tab.overflows_horizontally(css(".cell"))
  }

  expect tab.texts(css("#cell-E-D")) == ["57k"]
  tab.hover(css("#cell-E-D"))
  wait(1s)
  expect tab.has_text(role(:tooltip), "Eastgate to Dunmere: 56,850 trips")
  expect tab.name_of(css("#cell-E-D")).starts_with("Eastgate to Dunmere: 56,850 trips")
}
