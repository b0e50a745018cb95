import test_tabs { css }
import ../steps { open_six_trips, open_topic, table_rows }

with test_tabs

test "the list has the kept trips, and each has a receipt that adds up to its toll" {
  tab = open_six_trips()
  tab.click("Crowfoot → Dunmere")
  tab.click("Dunmere → Eastgate")
  open_topic(tab, "tolls")
  expect table_rows(tab, ".tickets") == [
    "No. 1 | Truck | Anchor Bay | Eastgate | 07:30 | 66.9 km | €20.07",
    "No. 4 | Coach | Jetfield | Eastgate | 23:45 | 55.5 km | €11.10",
  ]

  tab.click("Receipt for trip 4")
  expect tab.is_visible("Coach no. 4 entered at 23:45, left at 00:40 and paid €11.10.")
  expect tab.texts(css(".receipt time")) == ["23:45", "23:57", "00:14", "00:28"]
  expect tab.texts(css(".receipt small")) == ["12.8 km", "16.9 km", "14.2 km", "11.6 km", "55.5 km"]
  expect tab.texts(css(".receipt b")) == ["€2.56", "€3.38", "€2.84", "€2.32", "€11.10"]
  expect tab.texts(css(".receipt .picked .stop")) == ["Crowfoot → Dunmere", "Dunmere → Eastgate"]
  tab.press("escape")
  expect tab.count(css(".receipt")) == 0
}
