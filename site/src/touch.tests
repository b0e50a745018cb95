import test_tabs { BrowserTab, css, open_blank_tab }
import ./steps { money, quarters, sign, try_start }

with test_tabs

const starts = "Start of the closure"
const length = "The work takes"

fn open_phone(address: Str) -> BrowserTab {
  tab = open_blank_tab()
  tab.add_touch_screen()
  tab.resize(390, 800)
  tab.visit(address)
  tab
}

// Lands a finger on the target, part of the way across it, and moves it to each offset in turn.
fn touch(tab: BrowserTab, target: Str, across: F64, offsets: [(F64, F64)]) {
  box = tab.bounding_box(target)
  (x, y) = (box.width * across, box.height / 2.0)
  tab.finger_down(target, x, y)
  for (right, down) in offsets { tab.finger_move(target, x + right, y + down) }
  tab.finger_up()
}

// The finger goes 150 pixels, or to the foot of the screen.
fn swipe_down(tab: BrowserTab, target: Str) {
  // This brings the length up from the foot of the screen.
  tab.hover(css(".classes"))
  box = tab.bounding_box(target)
  (x, y) = (box.width / 2.0, box.height / 2.0)
  tab.finger_down(target, x, y)
  top = tab.bounding_box(css("main")).y
  tab.finger_move(target, x, min(y + 150.0, 799.0 - tab.bounding_box(target).y))
  tab.finger_up()
  expect tab.bounding_box(css("main")).y > top
}

test "a swipe from the chart or the length scrolls the page, and leaves the closure" {
  set_time_limit(2m)
  target = each(starts, length)
  tab = open_phone("/?stretches=cd&show=closure")
  swipe_down(tab, target)
  expect sign(tab) == "Closed 02:30–06:30, 191 trips disturbed"
  expect money(tab).ends_with("Tolls lost €815.79") and not tab.is_checked("Pin it at 02:30")
  expect tab.address() == "/?stretches=cd&show=closure"
  expect tab.value(starts) == "{quarters("02:30")}" and tab.value(length) == "4"

  try_start(tab, "20:00")
  swipe_down(tab, target)
  expect tab.texts(css(".sign b")) == ["Closed 20:00–00:00"] and tab.is_checked("Pin it at 20:00")
}

test "a tap or a sideways drag sets the start and the length" {
  set_time_limit(2m)
  tab = open_phone("/?stretches=cd&show=closure")
  touch(tab, starts, 48.5 / 96.0, [])
  expect sign(tab) == "Closed 12:00–16:00, 892 trips disturbed"
  touch(tab, starts, 24.5 / 96.0, [(tab.bounding_box(starts).width / 2.0, 10.0)])
  expect tab.texts(css(".sign b")) == ["Closed 18:00–22:00"]

  touch(tab, length, 0.98, [])
  expect tab.texts(css(".length b")) == ["10 hours"]
  touch(tab, length, 0.5, [(-tab.bounding_box(length).width / 2.0, 10.0)])
  expect tab.texts(css(".length b")) == ["1 hour"]
}

test "a drag is followed as it goes, and the keys work after a swipe" {
  set_time_limit(2m)
  tab = open_phone("/?stretches=cd&show=closure")
  swipe_down(tab, starts)

  // This is all that a browser with no touch events says of a swipe.
  tab.fire_event(starts, "pointercancel")
  tab.press_in(starts, "right")
  expect tab.texts(css(".sign b")) == ["Closed 02:45–06:45"]

  tab.finger_down(starts, 20.0, 20.0)
  tab.finger_move(starts, tab.bounding_box(starts).width * 48.5 / 96.0, 20.0)
  expect tab.texts(css(".sign b")) == ["Closed 12:00–16:00"]
  tab.finger_up()
}

test "a click, a tap or a sideways drag pauses the replay at that time" {
  set_time_limit(2m)
  tab = open_phone("/")
  tab.click("Watch the day")
  match each("click", "tap", "drag") {
    "click" => tab.click("Time of day")
    "tap" => touch(tab, "Time of day", 0.5, [])
    else => touch(tab, "Time of day", 0.1, [(tab.bounding_box("Time of day").width * 0.4, 0.0)])
  }

  expect tab.is_visible("Play") and "11:45" < tab.texts(css(".map time"))[0] < "12:15"
}
