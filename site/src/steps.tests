// What the page tests share.
import test_tabs { BrowserTab, becomes_true, css, open_tab }
import ./rules/clock
import ./rules/files/ticket_writer
import ./rules/network
import ./rules/samples { trip_file }
import ./rules/traffic

// Each trip drives a kilometer a minute. The tolls are ten cents a kilometer for a car, twenty for
// the coach and thirty for the truck.
//
//     truck  ab 07:30, bc 07:48, cd 08:11, de 08:25
//     car    cd 07:50
//     car    dc 08:00
//     coach  jh 23:45, hc 23:57, cd 00:14, de 00:28
//     car    de 12:00, ef 12:11
//     car    cd 16:20
const six_trips = trip_file("""
  truck,Anchor Bay,Eastgate,07:30:00,08:36:54,20.07
  car,Crowfoot,Dunmere,07:50:00,08:04:12,1.42
  car,Dunmere,Crowfoot,08:00:00,08:14:12,1.42
  coach,Jetfield,Eastgate,23:45:00,00:40:30,11.10
  car,Dunmere,Foxhollow,12:00:00,12:37:54,3.79
  car,Crowfoot,Dunmere,16:20:00,16:34:12,1.42
  """)

// The car reaches bc at 23:48 and cd at 00:11. Its receipt has €2.30, €2.83 and €1.77.
// README.md gives this file as its example.
pub const four_trips = trip_file("""
  car,Anchor Bay,Dunmere,23:30:00,00:25:18,6.90
  van,Crowfoot,Dunmere,00:30,00:45,2.50
  truck,Dunmere,Crowfoot,00:30,00:45,5.00
  coach,Anchor Bay,Brindle,00:00,00:15,4.00
  """)

pub fn load(tab: BrowserTab, file: [u8]) {
  tab.add_file("trips.csv", "text/csv", file)
  tab.drop_files(css(".drop-zone"), ["trips.csv"])
}

// Opens the dialog, and waits for as long as a large file takes. Returns why it was refused, if it
// was.
pub fn try_loading(tab: BrowserTab, file: [u8]) -> Text? {
  tab.click("Trip data")
  load(tab, file)
  expect becomes_true(1m, () => tab.count(css("dialog")) == tab.count(css("dialog .alert")))
  problem = try tab.texts(css("dialog .alert")).first()
  tab.click("Close")
  problem
}

pub fn fifty_made_up_days() -> Text {
  day = ticket_writer.write(traffic.tickets(seed: 1))
  (header, some(rows)) = day.cut('\n') else panic("the day has trips")
  "{header}\n{rows.repeat(50)}"
}

pub fn open_six_trips() -> BrowserTab {
  tab = open_tab("/")
  tab.click("Trip data")
  load(tab, six_trips)
  tab
}

// Every figure on the diagram, after its stretch's name.
pub fn diagram_figures(tab: BrowserTab) -> Text {
  network.Stretch.all
    .flat_map(
      stretch => tab.texts(css("#stretch-{stretch.name} .figure"))
        .map(text => "{stretch.name} {text}")
    )
    .join(", ")
}

// The names of the stretches that the diagram shows as closed.
pub fn striped(tab: BrowserTab) -> Text {
  network.Stretch.all
    .map(stretch => stretch.name)
    .filter(name => tab.count(css("#stretch-{name}.closed")) == 1)
    .join(" ")
}

pub fn style_of(tab: BrowserTab, selector: Str) -> Text {
  (tab.attribute(css(selector), "style") else panic("it has no style")).replace(" ", "")
}

// The size of a bar, which its style gives as a percentage.
pub fn percent_in(tab: BrowserTab, selector: Str) -> Int {
  style = style_of(tab, selector)
  (number, _) = (style.cut(':').1 else "").cut('%')
  (number.to_float() else panic("it isn't a percentage")).round().to_int_clamped(0, 1000)
}

pub fn open_topic(tab: BrowserTab, name: Str) { tab.click(css("#answer-{name}")) }

// Both lines of the road sign.
pub fn sign(tab: BrowserTab) -> Text { tab.texts(css(".sign > *")).join(", ") }

// What the disturbed trips pay, and how much of that is lost.
pub fn money(tab: BrowserTab) -> Text { tab.texts(css(".money > *")).join(", ") }

pub fn table_rows(tab: BrowserTab, table: Str) -> List<Text> {
  columns = tab.count(css("{table} thead th"))
  tab.texts(css("{table} tbody tr[aria-rowindex] > *"))
    .chunks(columns)
    .map(cells => cells.join(" | "))
}

// The chart of starts counts quarter hours from midnight.
pub fn quarters(time: Str) -> Int { (clock.read(time) else panic("it's a time")) / 900 }

pub fn try_start(tab: BrowserTab, time: Str) {
  tab.type("Start of the closure", "{quarters(time)}")
}

pub const night = "Night, 20–06"

// Adds a job by the page's controls, and opens the plan. Returns why it was refused, if it was.
pub fn try_adding(
  tab: BrowserTab,
  stretches: Str,
  hours: Int,
  crew: Int,
  shift: Str = night,
  at: Str? = none,
  is_both_ways: Bool = false,
) -> Text? {
  open_topic(tab, "closure")
  if tab.is_visible("Clear all") { tab.click("Clear all") }
  for name in stretches.words() { tab.press_in(css("#stretch-{name}"), "enter") }
  tab.type("The work takes", "{hours}")
  tab.click(shift)
  if tab.is_checked("Close both directions") != is_both_ways { tab.click("Close both directions") }
  if at is some(time) { try_start(tab, time) }
  if tab.is_checked(css("#pin")) != (at is not none) { tab.click(css("#pin")) }
  tab.click("Crew {crew}")
  tab.click("Add to plan")
  problem = tab.texts(css(".side .alert")).first().map(text => Text(text))
  open_topic(tab, "plan")
  problem
}

// Changes a job in its dialog, by each field's label and option. Returns why it was refused, if it
// was.
pub fn try_changing(tab: BrowserTab, number: Int, choices: [(Str, Str)]) -> Text? {
  tab.click(css("#job-{number} button", text: "Change"))
  for (field, option) in choices { tab.type(field, option) }
  tab.click("Save")
  problem = try tab.texts(css("dialog .alert")).first()
  tab.click("Cancel")
  problem
}

// Each job's hours, and then the plan's count.
pub fn plan_summary(tab: BrowserTab) -> Text {
  (tab.texts(css(".job .period")) + tab.texts(css(".plan .sign b"))).join(", ")
}
