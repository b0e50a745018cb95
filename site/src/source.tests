import test_tabs { css, open_tab, role }
import ./rules/samples { first_row, trip_file }
import ./steps { diagram_figures, fifty_made_up_days, load, open_six_trips, try_loading }

with test_tabs

test "a file's trips replace the made-up day, until that's asked for again" {
  made_up = diagram_figures(open_tab("/"))
  tab = open_six_trips()
  expect tab.is_visible("Loaded 6 trips.") and tab.count(css("dialog")) == 0
  expect diagram_figures(tab) == "ab 1, bc 1, cd 4, dc 1, de 3, ef 1, hc 1, jh 1"

  tab.click("Trip data")
  tab.click("Use the made-up day")
  expect diagram_figures(tab) == made_up
}

test "a file with a mistake is refused whole, and says where" {
  tab = open_six_trips()
  before = diagram_figures(tab)
  tab.click("Trip data")
  load(tab, trip_file("car,A,B,07:00,07:10,1\ncar,A,Paris,07:00,09:10,1"))
  expect tab.texts(css("dialog .alert"))
    == ["That file wasn't loaded. Trip 2: “Paris” isn't a junction on this motorway."]
  expect diagram_figures(tab) == before
}

test "the download has the trips that are loaded" {
  tab = open_six_trips()
  tab.click("Trip data")
  tab.click("Download these trips")
  lines = tab.downloads()[0].text().lines().map(line => Text(line))
  expect lines.size == 7 and lines[4] == "coach,Jetfield,Eastgate,23:45:00,00:40:30,11.10"
}

test "two files that are dropped together aren't passed off as one day" {
  tab = open_six_trips()
  before = diagram_figures(tab)
  tab.add_file("morning.csv", "text/csv", trip_file("car,A,B,07:00,07:10,1").bytes)
  tab.add_file("evening.csv", "text/csv", trip_file("car,B,A,17:00,17:10,1").bytes)
  tab.click("Trip data")
  tab.drop_files(css(".drop-zone"), ["morning.csv", "evening.csv"])
  expect diagram_figures(tab) == before
  expect tab.texts(css("dialog .alert"))
    == ["Those files weren't loaded. Put the whole day in one file."]
}

table Sample | rows: List<u8> {
  good       | "car,A,B,07:00,07:10,1".bytes
  bad_row    | "car,A,B,07:00,07:10,1\ncar,A,A,07:00,07:10,1".bytes
  not_text   | [0xff]
}

test "a drop loads every trip that it has, or else changes nothing and says why" {
  set_time_limit(2m)
  var drops = List<List<Sample>>()
  for first in Sample.all {
    drops.push([first])
    for second in Sample.all { drops.extend([[first, second], [first, second, :good]]) }
  }

  var tab = open_six_trips()
  for samples in drops {
    before = diagram_figures(tab)
    names = List.filled_by(samples.size, i => "{i}-{samples[i].name}.csv")
    for i, sample in samples {
      tab.add_file(names[i], "text/csv", concat([first_row, "\n", sample.rows]))
    }

    tab.click("Trip data")
    tab.drop_files(css(".drop-zone"), names.map(name => name[..]))
    if samples == [:good] {
      expect diagram_figures(tab) == "ab 1" and tab.count(css("dialog")) == 0
      tab = open_six_trips()
    } else {
      expect diagram_figures(tab) == before and tab.count(css("dialog .alert")) == 1
      tab.click("Close")
    }
  }
}

test "a trip at over 300 km/h refuses its file, and the page keeps its trips and picks" {
  file = trip_file("car,Foxhollow,Greypass,07:00:00,07:06:18,3.45")
  tab = open_tab("/?stretches=fg&classes=car")
  tab.click("Trip data")
  load(tab, file)
  expect diagram_figures(tab) == "fg 1"

  before = tab.texts(css("main"))
  tab.click("Trip data")
  load(tab, "{file}\ncar,Foxhollow,Greypass,07:00:00,{each("07:06:17", "07:00:00")},3.45")
  expect tab.texts(css("dialog .alert"))
    == ["That file wasn't loaded. Trip 2: it averages more than 300 km/h."]
  tab.click("Close")
  expect tab.texts(css("main")) == before
}

test "a million trips load, and one more is refused" {
  set_time_limit(5m)
  million = fifty_made_up_days()
  tab = open_six_trips()
  expect try_loading(tab, "{million}car,A,B,07:00,07:10,1")
    == "That file wasn't loaded. It has more than 1,000,000 trips."
  expect tab.texts(css(".answer"))[..2] == ["6 trips", "€39.22"]
  expect try_loading(tab, "{million},,,,,") is none
  expect tab.texts(css(".answer"))[..2] == ["1,000,000 trips", "€7,448,992.50"]
}

test "a file with semicolons may have decimal commas, but nothing that could be thousands" {
  car = "car;Anchor Bay;Brindle;07:00;07:10"
  start = "{first_row.replace(",", ";")}\n{car};7,50\n{car};2.3\n{car};"
  tab = open_tab("/")
  expect try_loading(tab, "{start}4") is none
  for toll in ["1.500", "1,500", "1.234,50"] {
    expect try_loading(tab, "{start}{toll}")
      == "That file wasn't loaded. Trip 3: “{toll}” isn't a toll such as 7,50 or 1500, with at most two decimals."
  }

  expect tab.texts(css("#answer-tolls")) == ["€13.80"]
  tab.click("Trip data")
  tab.click("Download these trips")
  expect tab.downloads()[0].text().lines()[1] == "car,Anchor Bay,Brindle,07:00:00,07:10:00,7.50"
}

test "blank rows are skipped, and take no number" {
  set_time_limit(2m)
  separator = each(",", ";")
  file = trip_file("car,A,C,07:00,07:25,4.30\n,,,,,\nvan,C,D,00:30,00:45,2.50\n,,\n \n")
  tab = open_tab("/")
  expect try_loading(tab, file.replace(",", separator)) is none
  for (text, reason) in [
    (file.replace("van,C", "van,Q"), "Trip 2: “Q” isn't a junction on this motorway."),
    (file.replace(",,,,,", ",,,,,4.30"), "Trip 2: “” isn't a junction on this motorway."),
    (trip_file(",,,,,"), "It has no trips."),
  ] {
    expect try_loading(tab, text.replace(",", separator)) == "That file wasn't loaded. {reason}"
  }

  expect tab.texts(css(".answer"))[..2] == ["2 trips", "€6.80"]
}

// In Windows-1252, € is the byte 0x80.
fn in_windows_1252(text: Str) -> List<u8> { text.bytes.replace("€", [0x80]) }

test "a byte that isn't UTF-8 makes its own row bad, and hides no earlier one" {
  set_time_limit(2m)
  row = "car,A,C,07:00,07:25,4.30\n"
  rest = "{row.repeat(1000)}car,A,C,07:00,07:25,€4.30"
  tab = open_tab("/")
  expect try_loading(tab, in_windows_1252(trip_file("car,Q,C,07:00,07:25,4.30\n{rest}")))
    == "That file wasn't loaded. Trip 1: “Q” isn't a junction on this motorway."
  expect try_loading(tab, in_windows_1252(trip_file(rest)))
    == "That file wasn't loaded. Trip 1001: it isn't UTF-8 text."

  var utf16: List<u8> = [0xff, 0xfe]
  for byte in trip_file(row).replace("\n", each("\n", "\r\n")).bytes { utf16.put_le16(byte) }
  expect try_loading(tab, utf16) == "That file wasn't loaded. It isn't UTF-8 text."
  expect tab.texts(css("#answer-journeys")) == ["20,000 trips"]
  expect try_loading(tab, "\u{feff}{trip_file(row)}") is none
  expect try_loading(tab, "\u{feff}\n{trip_file(row)}".replace(",", ";")) is none
}

// In a reason, # stands for the trip's number.
table Line    | text: Str                        | reason: Str? {
  good        | "car,A,C,07:00,07:25,\"\n4.30\"" | none
  blank       | ",,"                             | none
  bad         | "car,A,A,07:00,07:25,1"          | "Trip #: it leaves where it entered."
  replaced    | "car,\u{fffd},C,07:00,07:25,1"   | "Trip #: “\u{fffd}” isn't a junction"
  not_csv     | "c\"a\"r,A,C,07:00,07:25,1"      | "It isn't CSV"
  stray       | "car,A,C,07:00,07:25,€1"         | "Trip #: it isn't UTF-8 text."
  stray_below | "car,A,C,07:00,07:25,\"1\n€\""   | "Trip #: it isn't UTF-8 text."
}

test "whichever two kinds of row a file has, it's refused for the first fault from the top" {
  set_time_limit(3m)
  tab = open_six_trips()
  before = diagram_figures(tab)
  tab.click("Trip data")
  for first in Line.all {
    for second in Line.all {
      lines: List<Line> = [first, second, :stray]
      rows = lines.map(line => line.text).join("\n")
      load(tab, in_windows_1252(trip_file(rows)))

      trips = lines.filter(line => line != :blank)
      at = trips.find_where(line => line.reason is not none) else panic("the last is bad")
      reason = (trips[at].reason else "").replace("#", "{at + 1}")
      expect tab.has_text(css("dialog .alert"), reason)
    }
  }

  expect diagram_figures(tab) == before
}
