import test_tabs { css, open_tab }
import ../rules/traffic
import ../steps { diagram_figures, open_six_trips, open_topic, percent_in, table_rows }

with test_tabs

test "the kept trips' tolls are shared among all the stretches that they drove" {
  tab = open_six_trips()
  tab.click("Crowfoot → Dunmere")
  open_topic(tab, "tolls")

  // Crowfoot → Dunmere is 14.2 km, at 30, 20, 10 and 10 cents a kilometer.
  expect table_rows(tab, ".shares") == [
    "Crowfoot → Dunmere | 4 | €0.70 | €9.94",
    "Brindle → Crowfoot | 1 | €0.30 | €6.81",
    "Dunmere → Eastgate | 2 | €0.50 | €5.80",
    "Anchor Bay → Brindle | 1 | €0.30 | €5.52",
    "Hawley → Crowfoot | 1 | €0.20 | €3.38",
    "Jetfield → Hawley | 1 | €0.20 | €2.56",
  ]
  expect tab.texts(css(".answer"))[..2] == ["4 trips", "€34.01"]
  expect tab.texts(css(".total b")) == ["€34.01"]
  expect [1, 2].map(row => percent_in(tab, ".shares tbody tr:nth-child({row}) .amount"))
    == [100, 69]
  expect tab.has_text(css(".summary"), "The picked stretch gets €9.94, or 29%.")
  expect diagram_figures(tab) == "ab €6, bc €7, cd €10, de €6, hc €3, jh €3"
}

test "the whole made-up day's shares add up to its tolls" {
  tab = open_tab("/")
  open_topic(tab, "tolls")
  paid = words.euros(traffic.tickets(seed: 1).sum(ticket => Int(ticket.toll)))
  expect tab.texts(css("#answer-tolls, .total b")) == [paid, paid]
}

test "no trips have no shares" {
  tab = open_six_trips()
  open_topic(tab, "tolls")
  tab.click("Kilnside → Larkspur")
  expect tab.texts(css("#answer-tolls")) == ["€0.00"] and tab.count(css(".no-trips")) == 1
}
