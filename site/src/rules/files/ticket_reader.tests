import ../clock { TimeOfDay }
import ../network { Junction }
import ../samples { first_row, trip_file }
import ../traffic
import ../trip { Vehicle }
import ./ticket_writer { write }

fn refusal(rows: Str) -> Text {
  _ = read(trip_file(rows)) catch e { return e.reason }
  "none"
}

test "the made-up day reads back as it was written" {
  day = traffic.tickets(seed: 1)
  expect read(write(day)) == day
}

type Toll = Int where 0 <= it <= 1_000_000

test "any possible trip reads back as it was written, and any other is refused" (
  vehicle: Vehicle,
  entry: Junction,
  exit: Junction,
  entered: TimeOfDay,
  seconds: TimeOfDay,
  toll: Toll,
) {
  if entry == exit { return }
  ticket = Ticket { number: 1, vehicle, entry, exit, entered, seconds, toll }
  if seconds <= 43_200 and 1000 * seconds >= 12 * trip.Trip(ticket).meters() {
    expect read(write([ticket])) == [ticket]
  } else {
    expect read(write([ticket])) fails _
  }
}

test "a spreadsheet's file is read, with a trip that runs past midnight" {
  expect read(
    "\u{feff}Vehicle;Entry;Exit;Entered;Left;Toll\r\nVan; a ;dunmere;23:50;0:20:30;7.5\r\n\r\n"
  )
    == [
      Ticket {
        number: 1,
        vehicle: :van,
        entry: :anchor_bay,
        exit: :dunmere,
        entered: 85_800,
        seconds: 1830,
        toll: 750,
      },
    ]
}

expect refusal("") == "It has no trips."

expect refusal("car,A,B,07:00,07:10,1\ncar,A,A,07:00,07:10,1")
  == "Trip 2: it leaves where it entered."

expect refusal("car,A,Z,07:00,07:10,1") == "Trip 1: “Z” isn't a junction on this motorway."
expect refusal("car,A,B,24:00,07:10,1") == "Trip 1: “24:00” isn't a time such as 07:30."
expect refusal("car,A,B,07:00,07:10,-1") == "Trip 1: “-1” isn't a toll from 0.00 to 10000.00."
expect refusal("car,A,B,07:00,07:10,1.005") == "Trip 1: “1.005” isn't a toll from 0.00 to 10000.00."

expect refusal("car,A,B,07:00,07:10,10000") == "none"

expect refusal("car,A,B,07:00,07:10,10000.01")
  == "Trip 1: “10000.01” isn't a toll from 0.00 to 10000.00."

expect refusal("tank,A,B,07:00,07:10,1")
  == "Trip 1: “tank” isn't a car, van, truck, coach or motorcycle."

expect refusal("car,A,B") == "Trip 1: it needs six cells."
expect refusal("car,A,B,07:00,07:10,7,50") == "Trip 1: it needs six cells."
expect refusal("car,A,B,07:00,07:10,1\n\"car") == "It isn't CSV: a quote isn't closed, on line 3."
expect refusal("car,A,A,07:00,07:10,1\n\"car") == "Trip 1: it leaves where it entered."

expect read("") fails Unreadable { reason: "Its first row has to be {first_row}." }

test "no text makes the reader panic" (rows: Text) { _ = refusal(rows) }

test "a trip may take 12 hours, and no more" {
  expect refusal("car,Anchor Bay,Greypass,07:00,19:00,11.85") == "none"
  expect refusal("car,Anchor Bay,Greypass,23:50,01:05,11.85") == "none"
  expect refusal("car,Anchor Bay,Greypass,07:00,{each("19:00:01", "06:59")},11.85")
    == "Trip 1: it takes more than 12 hours."
}

test "every journey loads from its fastest second to its slowest, and is refused outside them" {
  entered = each(7 * clock.hour, clock.day - 1)
  (too_fast, too_slow) =
    ("Trip 1: it averages more than 300 km/h.", "Trip 1: it takes more than 12 hours.")
  for entry in Junction.all {
    for exit in Junction.all.filter(other => other != entry) {
      // At 300 km/h, a kilometer takes 12 seconds.
      fastest = network.route(entry, exit).sum(stretch => 12 * stretch.meters).ceil_div(1000)
      answers = [0, fastest - 1, fastest, 43_200, 43_201, 86_399].map(seconds => {
        times = "{clock.exact_text(entered)},{clock.exact_text(entered + seconds)}"
        refusal("car,{entry.letter},{exit.letter},{times},1")
      })

      expect answers == [too_fast, too_fast, "none", "none", too_slow, too_slow]
    }
  }
}

fn toll_between(separator: Str, toll: Str) -> Int? {
  start = trip_file("car,A,B,07:00,07:10,").replace(",", separator)
  tickets = read("{start}{toll}") catch _ { return none }
  tickets[0].toll
}

test "between semicolons, just the ways of writing an amount are read, each as that amount" {
  var amounts = Map<Text, Int>()
  for euros in [
    0, 1, 10, 11, 100, 101, 110, 111, 1000, 1001, 1010, 1011, 1100, 1101, 1110, 1111, 10_000,
  ] {
    for width in 1..=5 {
      digits = euros.zero_pad(width)
      amounts[digits] = euros * 100
      for (decimals, cents) in [("0", 0), ("1", 10), ("00", 0), ("01", 1), ("10", 10), ("11", 11)] {
        for mark in [",", "."] { amounts["{digits}{mark}{decimals}"] = euros * 100 + cents }
      }
    }
  }

  // This tries every text of up to five of these characters.
  var texts: List<Text> = [""]
  for _ in 0..=5 {
    for text in texts {
      expect (text, toll_between(";", text)) == (text, amounts.get(text))
    }

    texts = texts.flat_map(text => ["0", "1", ",", ".", "+", "-", "e"].map(last => "{text}{last}"))
  }
}

expect ["10000,00", "10000,01", "9223372036854775807", "1 500"].map(toll => toll_between(";", toll))
  == [1_000_000, none, none, none]

test "between other separators, a toll has a decimal point" {
  separator = each(",", "\t", "|")
  expect ["1.500", "+4", ".5", "\"7,50\""].map(toll => toll_between(separator, toll))
    == [150, 400, 50, none]
}

test "a row of commas in a file with semicolons is blamed, and not the first row" {
  file = """
    {first_row.replace(",", ";")}
    car,A,B,07:00,07:10,7
    car;A;B;07:00;07:10;7,50
    car;A;B;07:00;07:10;7,50
    """
  expect read(file) fails Unreadable { reason: "Trip 1: it needs six cells." }
}

test "whatever separators the rows have, the first that differs from the header's is blamed" {
  separators = [",", ";", "\t", "|"]
  first = separators[each(0..4)]
  others = [separators[each(0..4)], separators[each(0..4)], separators[each(0..4)]]
  header = first_row.replace("vehicle", each("vehicle", "\n\"Vehicle\"")).replace(",", first)
  rows = others.map(separator => "car,A,B,07:00,07:10,1".replace(",", separator))
  file = "{header}\n{rows.join("\n")}"
  answer = "{read(file).size} trips" catch e { e.reason }
  expect answer == match others.find_where(separator => separator != first) {
    some(i) => "Trip {i + 1}: it needs six cells."
    none => "3 trips"
  }
}

// A file's trips, or else why it's refused.
fn outcome(file: [u8]) -> (List<Ticket>, Text) {
  tickets = read_bytes(file) catch e { return ([], e.reason) }
  (tickets, "")
}

table Sample       | text: Str                              | fault: Str? {
  car              | "car,A,C,07:00,07:25,4.30"             | none
  quoted           | "\"van\n\",C,D,00:30,00:45,\"\n2.50\"" | none
  unknown_junction | "car,Q,C,07:00,07:25,4.30"             | "“Q” isn't a junction on this motorway."
  only_a_toll      | ",,,,,4.30"                            | "“” isn't a junction on this motorway."
  only_a_class     | "car,,"                                | "it needs six cells."
  seven_blanks     | ",,,,,,"                               | "it needs six cells."
}

fn file_of(rows: [Text], separator: Str, line_end: Str) -> Text {
  "{first_row}{line_end}{rows.join(line_end)}".replace(",", separator)
}

table BlankCell | text: Str {
  empty         | ""
  space         | " "
  spaces        | "   "
  quoted        | "\" \""
}

type CellCount = Int where 1 <= it <= 6
data BlankRow { place: u8, cells: [BlankCell; 6], count: CellCount }

test "blank rows below the first change neither a file's trips nor its reason" (
  rows: List<Sample>,
  blanks: List<BlankRow>,
) {
  for chosen in [rows, rows.filter(row => row.fault is none)] {
    plain = chosen.map(row => Text(row.text))
    var padded = copy plain
    for blank in blanks {
      text = blank.cells[..blank.count].map(cell => cell.text).join(",")
      padded.insert(Int(blank.place) % (padded.size + 1), text)
    }

    for separator in [",", ";", "\t", "|"] {
      for line_end in ["\n", "\r\n"] {
        expect outcome(file_of(padded, separator, line_end))
          == outcome(file_of(plain, separator, line_end))
      }
    }
  }
}

expect refusal(",,,,,,") == "Trip 1: it needs six cells."
expect refusal("\u{a0}") == "Trip 1: it needs six cells."
expect outcome(",,,,,\n{file_of([Sample.car.text], ",", "\n")}").1.starts_with("Its first row")

test "wherever in a row a stray byte is, that row is blamed" {
  stray: List<u8> =
    each([0x80], [0xff], [0xc3], [0xef, 0xbf], [0xf0, 0x90, 0x80], [0xed, 0xa0, 0x80])
  line_end = each("\n", "\r\n", "\r\r\n\n")
  rows: List<Text> = [first_row, Sample.quoted.text, ",,", Sample.car.text]
  reasons = ["It", "Trip 1: it", "Trip 2: it", "Trip 2: it"]
  file = rows.join(line_end)

  var start = 0
  for i, row in rows {
    for at in start..=start + row.size {
      expect outcome(concat([file.bytes[..at], stray, file.bytes[at..]])).1
        == "{reasons[i]} isn't UTF-8 text."
    }

    start += row.size + line_end.size
  }
}

test "a stray byte below a fault doesn't change the reason" {
  good = Text(Sample.car.text)
  files = [
    "vehicle,entry\n{good}",
    file_of([good, good], ",", "\r"),
    file_of(["\"{good}"], ",", "\n"),
  ]
    + Sample.all
      .filter(row => row.fault is not none)
      .map(row => file_of([good, row.text], ",", "\n"))
  for file in files {
    line_end = if file.has('\r') { "\r" } else { "\n" }
    expect outcome(file).1 != "" and outcome(concat([file, line_end, [0x80]])) == outcome(file)
  }
}

test "no bytes make the reader panic, and only UTF-8 loads" (rest: List<u8>) {
  (tickets, _) = outcome(concat([file_of([Sample.car.text], ",", "\n"), "\n", rest]))
  expect tickets.is_empty() or rest.utf8() is not none
}

test "a row is refused for a stray byte, then a junction, a time, its class and its toll" {
  // In Windows-1252, € is the byte 0x80.
  expect outcome(concat([trip_file("car,Q,C,07:00,07:25,"), [0x80], "4.30"])).1
    == "Trip 1: it isn't UTF-8 text."
  expect refusal("tank,Q,C,7,07:25,x").starts_with("Trip 1: “Q” isn't")
  expect refusal("tank,A,C,7,07:25,x").starts_with("Trip 1: “7” isn't")
  expect refusal("tank,A,C,07:00,07:25,x").starts_with("Trip 1: “tank” isn't")
  expect refusal("car,A,C,07:00,07:25,x").starts_with("Trip 1: “x” isn't")
}

test "a row of commas isn't blank in a file with semicolons" {
  file = "{first_row.replace(",", ";")}\ncar;A;C;07:00;07:25;4,30\n,,,,,"
  expect read(file) fails Unreadable { reason: "Trip 2: it needs six cells." }
}

test "a file loads with repeated rows, and when it's cut short inside its last toll" {
  row = "car,A,C,07:00,07:25,12.35\n"
  tickets = read(trip_file("{row}{row}car,A,C,07:00,07:25,1"))
  expect tickets.map(ticket => ticket.toll) == [1235, 1235, 100]
}

test "a row past the millionth is one too many whatever its cells hold, unless it isn't CSV" {
  set_time_limit(3m)
  million = trip_file("car,A,B,7:0,8:0,1\n".repeat(1_000_000))
  too_many = "It has more than 1,000,000 trips."
  expect outcome(concat([million, [0x80]])).1 == too_many
  expect outcome("{million},,,,,,").1 == too_many
  expect outcome("{million}\"car").1 == "It isn't CSV: a quote isn't closed, on line 1000002."
}
