import test_tabs { BrowserTab, css, open_tab }
import ../rules/samples { trip_file }
import ../steps {
  diagram_figures, four_trips, money, open_six_trips, open_topic, sign, try_loading, try_start,
}

with test_tabs

fn open_closure() -> BrowserTab {
  tab = open_six_trips()
  open_topic(tab, "closure")
  expect sign(tab) == "Road open, Click the stretches that need repairs"
  tab.click("Crowfoot → Dunmere")
  tab
}

test "the best hours allow for the time that trips take to arrive" {
  // The stretch is reached at 00:14, 07:50, 08:11 and 16:20. The first of those entered at 23:45.
  tab = open_closure()
  expect sign(tab) == "Closed 00:15–04:15, 0 trips disturbed"
  expect tab.texts(css("#answer-closure")) == ["00:15–04:15"]
  expect tab.has_text(css(".hasty"), "you'd close it 00:00–04:00 and disturb 1 more")

  tab.click("00:00–04:00")
  expect sign(tab) == "Closed 00:00–04:00, 1 trip disturbed"
  expect diagram_figures(tab) == "cd 1, de 1, hc 1, jh 1"
  expect tab.texts(css(".classes b")) == ["0", "0", "0", "1", "0"]
    and tab.is_visible("They pay €11.10 in tolls")
  expect tab.has_text(css(".verdict"), "The best is 00:15–04:15, with 0 trips.")
  tab.click("Use the best")
  expect sign(tab) == "Closed 00:15–04:15, 0 trips disturbed"
}

test "the closure is as long as the work, and fits the shift" {
  tab = open_closure()
  tab.type("The work takes", "10")
  expect sign(tab) == "Closed 08:15–18:15, 1 trip disturbed"
  tab.click("Night, 20–06")
  expect sign(tab) == "Closed 20:00–06:00, 1 trip disturbed"
  expect tab.is_visible("The quietest 10 hours of the night, to the quarter hour.")
  tab.type("The work takes", "9")
  tab.click("Day, 07–19")
  expect sign(tab) == "Closed 08:15–17:15, 1 trip disturbed"
}

test "a trip that meets two closed stretches is disturbed once" {
  tab = open_closure()
  tab.click("Dunmere → Eastgate")
  tab.type("The work takes", "10")
  tab.click("Night, 20–06")
  expect sign(tab) == "Closed 20:00–06:00, 1 trip disturbed"
  expect tab.texts(css(".meetings dd")) == ["1", "1", "−1", "1"]

  // By day, the cars at 12:00 and 16:20 each cross just one of the two.
  tab.click("Day, 07–19")
  expect sign(tab) == "Closed 08:30–18:30, 2 trips disturbed"
  expect tab.texts(css(".meetings dd")) == ["1", "1", "−0", "2"]
}

test "the other direction stays open unless it's closed too" {
  tab = open_six_trips()
  open_topic(tab, "closure")
  tab.click("Eastgate → Dunmere")
  tab.type("The work takes", "10")
  tab.click("Day, 07–19")
  expect sign(tab) == "Closed 07:00–17:00, 0 trips disturbed"
    and tab.count(css(".stretch.closed")) == 1
  tab.click("Close both directions")
  expect sign(tab) == "Closed 08:30–18:30, 1 trip disturbed"
    and tab.count(css(".stretch.closed")) == 2
}

test "a class that's picked doesn't hide the other trips from a closure" {
  tab = open_six_trips()
  tab.click(css("#class-car"))
  tab.click(css("#hour-7"))
  tab.click("Crowfoot → Dunmere")
  open_topic(tab, "closure")
  tab.type("The work takes", "10")
  tab.click("Night, 20–06")
  expect sign(tab) == "Closed 20:00–06:00, 1 trip disturbed"
  expect tab.texts(css(".chip")) == ["Crowfoot → Dunmere", "Cars", "Reaching it 07:00–08:00"]
  expect diagram_figures(tab) == "cd 1, de 1, hc 1, jh 1"
  expect tab.texts(css(".classes b")) == ["0", "0", "0", "1", "0"]
}

test "a class and an hour show under the closure, and can be taken back there" {
  tab = open_tab("/")
  tab.click("Crowfoot → Dunmere")
  tab.click(css("#class-truck"))
  tab.click(css("#hour-8"))
  open_topic(tab, "closure")
  expect tab.texts(css(".chip")) == ["Crowfoot → Dunmere", "Trucks", "Reaching it 08:00–09:00"]
  expect sign(tab) == "Closed 02:30–06:30, 191 trips disturbed"
  expect tab.texts(css("#answer-journeys")) == ["2 trips"]
  expect tab.has_text(css(".side"), "don't narrow the closure")

  tab.click("Remove Trucks")
  tab.click("Remove Reaching it 08:00–09:00")
  expect sign(tab) == "Closed 02:30–06:30, 191 trips disturbed"
  expect tab.texts(css("#answer-journeys")) == ["4,308 trips"]
  expect not tab.has_text(css(".side"), "don't narrow the closure")
}

test "at night, 23:45 beats an equally good 00:00" {
  tab = open_tab("/?stretches=ih&show=closure&length=2&shift=night")
  expect sign(tab) == "Closed 23:45–01:45, 9 trips disturbed"
}

test "each shift breaks a tie from its own start" {
  tab = open_tab("/?stretches=ab&show=closure&length=1")
  file = trip_file("car,Anchor Bay,Brindle,20:45,20:55,2.30")
  expect try_loading(tab, file) is none
  expect sign(tab) == "Closed 00:00–01:00, 0 trips disturbed"
  tab.click("Night, 20–06")
  expect sign(tab) == "Closed 21:00–22:00, 0 trips disturbed"
  tab.click("Day, 07–19")
  expect sign(tab) == "Closed 07:00–08:00, 0 trips disturbed"
}

test "on a phone, the switch is clear of its label" {
  tab = open_tab("/?stretches=cd&show=closure")
  for width in [320, 360, 390, 550, 1400] {
    tab.resize(width, 800)
    (label, switch) = (css("[for=both-sides]"), css("#both-sides"))
    expect not tab.overflows_horizontally(label) and not tab.overflows_horizontally(css(".side"))
    expect not tab.bounding_box(label).overlaps(tab.bounding_box(switch))
  }
}

test "the lost tolls follow the start that's being tried, and no pick narrows them" {
  tab = open_tab("/?stretches=cd&show=closure&shift=night")
  at_best = "They pay €6,013.40 in tolls, Tolls lost €3,756.10"
  expect sign(tab) == "Closed 02:00–06:00, 309 trips disturbed" and money(tab) == at_best
  for pick in ["#class-truck", "#hour-8", "#cell-A-G"] {
    open_topic(tab, "journeys")
    tab.click(css(pick))
    open_topic(tab, "closure")
    expect sign(tab) == "Closed 02:00–06:00, 309 trips disturbed" and money(tab) == at_best
  }

  try_start(tab, "20:00")
  expect sign(tab) == "Closed 20:00–00:00, 413 trips disturbed"
  expect money(tab) == "They pay €3,150.50 in tolls, Tolls lost €1,767.28"
}

test "a route's first stretch loses whole tolls, and its last only its own shares" {
  tab = open_tab("/?stretches=ab&show=closure&shift=night")
  expect sign(tab) == "Closed 20:30–00:30, 47 trips disturbed"
  expect money(tab) == "They pay €394.35 in tolls, Tolls lost €394.35"

  tab.click("Clear all")
  tab.click("Foxhollow → Greypass")
  expect sign(tab) == "Closed 21:45–01:45, 156 trips disturbed"
  expect money(tab) == "They pay €1,819.75 in tolls, Tolls lost €663.69"
}

test "a trip loses the shares on its receipt, unless it's already on the stretch" {
  tab = open_tab("/?stretches=bc&show=closure&length=1&shift=night")
  expect try_loading(tab, four_trips) is none
  try_start(tab, "23:00")
  expect money(tab) == "They pay €6.90 in tolls, Tolls lost €4.60"
  try_start(tab, "00:00")
  expect money(tab) == "They pay €0.00 in tolls, Tolls lost €0.00"
}

test "closing both directions loses the tolls of both" {
  tab = open_tab("/?stretches=cd&show=closure&length=1&shift=night")
  expect try_loading(tab, four_trips) is none
  try_start(tab, "00:00")
  expect money(tab) == "They pay €9.40 in tolls, Tolls lost €4.27"
  tab.click("Close both directions")
  try_start(tab, "00:00")
  expect money(tab) == "They pay €14.40 in tolls, Tolls lost €9.27"
}

test "rounding adds up over like trips, in the lost tolls too" {
  tab = open_tab("/?stretches=bc&show=closure&length=1")
  expect try_loading(tab, trip_file("car,A,C,07:00,07:25,4.30\n".repeat(100))) is none
  try_start(tab, "07:00")
  expect sign(tab) == "Closed 07:00–08:00, 100 trips disturbed"

  // The exact part by distance is €237.49.
  expect money(tab) == "They pay €430.00 in tolls, Tolls lost €237.00"
}
