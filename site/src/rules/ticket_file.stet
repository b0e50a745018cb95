// Tickets as a CSV file, so that people can take the made-up day away, or bring one of their own.
import csv
import ./clock { TimeOfDay }
import ./network { Junction, route }
import ./trip { Ticket, Vehicle }

pub data Unreadable { reason: Text }

pub type Euros = Decimal(2)

const columns: List<Text> = ["vehicle", "entry", "exit", "entered", "left", "toll"]

const most_megabytes = 100
const most_trips = 1_000_000

// This keeps the sums of a file's tolls far from overflowing.
const highest_toll: Euros = 10_000

// A trip that's past either of these has a wrong time, and would be on the road at the wrong hours.
const longest_hours = 12
const fastest_km_per_hour = 300

pub fn write(tickets: [Ticket]) -> Text {
  var out = csv.Writer.for_programs(',', line_ending: :lf)
  out.write_row(columns)
  for ticket in tickets {
    out.write_row([
      ticket.vehicle.name,
      ticket.entry.title,
      ticket.exit.title,
      clock.exact_text(ticket.entered),
      clock.exact_text(ticket.entered + ticket.seconds),
      "{Euros.units(ticket.toll)}",
    ])
  }

  out.take_text()
}

pub fn check_size(bytes: Int) fails Unreadable {
  claim succeeds == (bytes <= 100_000_000)

  if bytes > most_megabytes * 1_000_000 {
    fail Unreadable { reason: "It's over {most_megabytes} MB." }
  }
}

// It takes at most 12 hours, and averages at most 300 km/h.
spec fn is_possible(ticket: Ticket) -> Bool {
  meters = ticket.way().sum(stretch => Int(stretch.meters))
  0 < ticket.seconds <= 12 * 3600 and meters * 3600 <= 300_000 * ticket.seconds
}

// One bad row refuses the whole file, since figures from part of a day would mislead.
pub fn read(text: Str) -> List<Ticket> fails Unreadable {
  claim if succeeds {
    every ticket in result { is_possible(ticket) }
  }

  claim if succeeds { 1 <= result.size <= 1_000_000 }

  // Only the header counts, since a bad row and some decimal commas could outvote it.
  separator = csv.guess_separator(text.trim().cut('\n').0.trim())

  // All the rows at once, or one row of millions of cells, would take gigabytes.
  var rows = csv.reader(text, separator)
  rows.max_cells = columns.size

  header = (next_row(edit rows) else []).map(name => name.lower_ascii())
  if header != columns {
    fail Unreadable { reason: "Its first row has to be {columns.join(",")}." }
  }

  var tickets = List<Ticket>()
  while next_row(edit rows) is some(cells) {
    if is_blank(cells) { continue }
    if tickets.size >= most_trips {
      fail Unreadable { reason: "It has more than {most_trips.with_commas()} trips." }
    }

    number = tickets.size + 1
    tickets.push(read_ticket(number, cells, separator) catch e {
      fail Unreadable { reason: "Trip {number}: {e.reason}" }
    })
  }

  if tickets.is_empty() { fail Unreadable { reason: "It has no trips." } }
  tickets
}

// A row with too many cells isn't read, so it comes back with none, and is refused for that.
fn next_row(edit rows: csv.Reader) -> List<Text>? {
  has_row = rows.next() catch e {
    if e.kind == :too_many_cells { return [] }
    fail Unreadable { reason: "It isn't CSV: {e}." }
  }

  if has_row { rows.row.map(cell => Text(cell.trim())) } else { none }
}

fn is_blank(cells: [Text]) -> Bool { not cells.is_empty() and cells.all(cell => cell.is_empty()) }

fn read_ticket(number: Int, cells: [Text], separator: csv.Separator) -> Ticket {
  claim if succeeds { is_possible(result) }

  [vehicle, from, to, start, end, toll] = cells
    else fail Unreadable { reason: "it needs six cells." }
  (entry, exit) = (read_junction(from), read_junction(to))
  if entry == exit { fail Unreadable { reason: "it leaves where it entered." } }
  entered = read_time(start)

  // A trip that leaves earlier on the clock than it entered has run past midnight.
  seconds = clock.time_of_day(read_time(end) - entered)
  if seconds > longest_hours * clock.hour {
    fail Unreadable { reason: "it takes more than {longest_hours} hours." }
  }

  if trip.length(route(entry, exit)) * clock.hour > fastest_km_per_hour * 1000 * seconds {
    fail Unreadable { reason: "it averages more than {fastest_km_per_hour} km/h." }
  }

  Ticket {
    number,
    vehicle: read_vehicle(vehicle),
    entry,
    exit,
    entered,
    seconds,
    toll: read_toll(toll, separator),
  }
}

fn read_vehicle(cell: Str) -> Vehicle {
  Vehicle.from_name(cell.lower_ascii())
    else fail not_a(cell, "car, van, truck, coach or motorcycle")
}

fn read_junction(cell: Str) -> Junction {
  Junction.all.first_where(
    it => cell.equals_no_case_ascii(it.title) or cell.equals_no_case_ascii(it.letter)
  ) else fail not_a(cell, "junction on this motorway")
}

fn read_time(cell: Str) -> TimeOfDay {
  clock.read(cell) else fail not_a(cell, "time such as 07:30")
}

fn read_toll(cell: Str, separator: csv.Separator) -> Int {
  amount = if separator == ';' { Euros.read(with_decimal_point(cell)) } else { Euros.read(cell) }
  if amount is some(toll) and 0 <= toll <= highest_toll { return toll.units }
  fail not_a(cell, "toll from 0.00 to {highest_toll}")
}

// A spreadsheet that writes semicolons also writes 7,50, and means fifteen hundred by 1.500.
fn with_decimal_point(cell: Str) -> Text {
  (euros, decimals) = cell.cut(if cell.has(',') { ',' } else { '.' })
  cents = decimals else "00"
  if is_digits(euros) and is_digits(cents) and cents.size <= 2 { return "{euros}.{cents}" }
  fail not_a(cell, "toll such as 7,50 or 1500, with at most two decimals")
}

fn is_digits(text: Str) -> Bool {
  not text.is_empty() and text.bytes.all(byte => byte.is_digit())
}

fn not_a(cell: Str, wanted: Str) -> Unreadable {
  Unreadable { reason: "“{cell.first_bytes(40)}” isn't a {wanted}." }
}
