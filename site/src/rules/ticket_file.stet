// Tickets as a CSV file, so that people can take the made-up day away, or bring one of their own.
import csv
import ./clock { TimeOfDay }
import ./network { Junction, route }
import ./trip { Ticket, Vehicle }

pub data Unreadable { reason: Text }

pub const not_utf8 = Unreadable { reason: "It isn't UTF-8 text." }

pub type Euros = Decimal(2)

const columns: List<Text> = ["vehicle", "entry", "exit", "entered", "left", "toll"]

const most_megabytes = 100
const most_trips = 1_000_000

// This keeps the sums of a file's tolls far from overflowing.
const highest_toll: Euros = 10_000

// A trip that's past either of these has a wrong time, and would be on the road at the wrong hours.
const longest_hours = 12
const fastest_km_per_hour = 300

pub fn write(tickets: [Ticket]) -> Text {
  var out = csv.Writer.for_programs(',', line_ending: :lf)
  out.write_row(columns)
  for ticket in tickets {
    out.write_row([
      ticket.vehicle.name,
      ticket.entry.title,
      ticket.exit.title,
      clock.exact_text(ticket.entered),
      clock.exact_text(ticket.entered + ticket.seconds),
      "{Euros.units(ticket.toll)}",
    ])
  }

  out.take_text()
}

pub fn check_size(bytes: Int) fails Unreadable {
  claim succeeds == (bytes <= 100_000_000)

  if bytes > most_megabytes * 1_000_000 {
    fail Unreadable { reason: "It's over {most_megabytes} MB." }
  }
}

// It takes at most 12 hours, and averages at most 300 km/h.
spec fn is_possible(ticket: Ticket) -> Bool {
  meters = ticket.way().sum(stretch => Int(stretch.meters))
  0 < ticket.seconds <= 12 * 3600 and meters * 3600 <= 300_000 * ticket.seconds
}

// One bad row refuses the whole file, since figures from part of a day would mislead.
pub fn read(text: Str, stray: StrayByte? = none) -> List<Ticket> fails Unreadable {
  claim if succeeds {
    every ticket in result { is_possible(ticket) }
  }

  claim if succeeds { 1 <= result.size <= 1_000_000 }

  // Only the header counts, since a bad row and some decimal commas could outvote it.
  separator = csv.guess_separator(text.trim().cut('\n').0.trim())

  // All the rows at once, or one row of millions of cells, would take gigabytes.
  var rows = csv.reader(text, separator)
  rows.max_cells = columns.size

  :cells(header) = (next_row(edit rows, stray) else Row.cells([])) else fail not_utf8
  if header.map(name => name.lower_ascii()) != columns {
    fail Unreadable { reason: "Its first row has to be {columns.join(",")}." }
  }

  var tickets = List<Ticket>()
  while next_row(edit rows, stray) is some(row) {
    if row.is_blank() { continue }
    if tickets.size >= most_trips {
      fail Unreadable { reason: "It has more than {most_trips.with_commas()} trips." }
    }

    number = tickets.size + 1
    tickets.push(read_ticket(number, row, separator) catch e {
      fail Unreadable { reason: "Trip {number}: {e.reason}" }
    })
  }

  if tickets.is_empty() { fail Unreadable { reason: "It has no trips." } }
  tickets
}

// A byte that isn't UTF-8. Lines count from 1 and end in LF, as the CSV reader's do.
pub data StrayByte { line: Int, follows_cr: Bool }

// Reads a file that may not be UTF-8. What follows a stray byte is still needed, to tell whether a
// quote is closed. There "?" replaces all but ASCII, since utf8_lossy is slow on a binary file.
pub fn read_bytes(file: [u8]) -> List<Ticket> fails Unreadable {
  claim if succeeds {
    1 <= result.size <= 1_000_000 and every ticket in result { is_possible(ticket) }
  }

  bytes = file.strip_prefix("\u{feff}") else file
  if bytes.utf8() is some(text) { return read(text) }

  at = bytes.find_invalid_utf8() else panic("it isn't UTF-8")
  var mended: List<u8> = copy bytes
  for i in at..mended.size {
    if mended[i] > 127 { mended[i] = '?' }
  }

  before = bytes[..at]
  stray = StrayByte {
    line: 1 + line_breaks(before),
    follows_cr: before[(before.find_last('\n') else 0)..].has('\r'),
  }

  read(mended.utf8() else panic("the rest is ASCII"), stray: stray)
}

fn line_breaks(bytes: [u8]) -> Int { bytes.count(byte => byte == '\n') }

type Row = cells(List<Text>) | not_utf8

fn Row.is_blank(self) -> Bool {
  self is :cells(cells) and not cells.is_empty() and cells.all(cell => cell.is_empty())
}

// A row with too many cells isn't read, so it comes back with none, and is refused for that.
fn next_row(edit rows: csv.Reader, stray: StrayByte?) -> Row? {
  has_row = rows.next() catch e {
    // A file whose lines end in CR is all one line, and its first CR comes before the byte.
    if stray is some(byte)
        and (byte.line < e.line or (byte.line == e.line and not byte.follows_cr)) {
      return :not_utf8
    }

    if e.kind == :too_many_cells { return :cells([]) }
    fail Unreadable { reason: "It isn't CSV: {e}." }
  }

  if not has_row { return none }

  // A quoted cell may run over several lines.
  if stray is some(byte) and byte.line <= rows.line + rows.row.sum(cell => line_breaks(cell)) {
    return :not_utf8
  }

  :cells(rows.row.map(cell => Text(cell.trim())))
}

fn read_ticket(number: Int, row: Row, separator: csv.Separator) -> Ticket {
  claim if succeeds { is_possible(result) }

  :cells(cells) = row else fail Unreadable { reason: "it isn't UTF-8 text." }
  [vehicle, from, to, start, end, toll] = cells
    else fail Unreadable { reason: "it needs six cells." }
  (entry, exit) = (read_junction(from), read_junction(to))
  if entry == exit { fail Unreadable { reason: "it leaves where it entered." } }
  entered = read_time(start)

  // A trip that leaves earlier on the clock than it entered has run past midnight.
  seconds = clock.time_of_day(read_time(end) - entered)
  if seconds > longest_hours * clock.hour {
    fail Unreadable { reason: "it takes more than {longest_hours} hours." }
  }

  if trip.length(route(entry, exit)) * clock.hour > fastest_km_per_hour * 1000 * seconds {
    fail Unreadable { reason: "it averages more than {fastest_km_per_hour} km/h." }
  }

  Ticket {
    number,
    vehicle: read_vehicle(vehicle),
    entry,
    exit,
    entered,
    seconds,
    toll: read_toll(toll, separator),
  }
}

fn read_vehicle(cell: Str) -> Vehicle {
  Vehicle.from_name(cell.lower_ascii())
    else fail not_a(cell, "car, van, truck, coach or motorcycle")
}

fn read_junction(cell: Str) -> Junction {
  Junction.all.first_where(
    it => cell.equals_no_case_ascii(it.title) or cell.equals_no_case_ascii(it.letter)
  ) else fail not_a(cell, "junction on this motorway")
}

fn read_time(cell: Str) -> TimeOfDay {
  clock.read(cell) else fail not_a(cell, "time such as 07:30")
}

fn read_toll(cell: Str, separator: csv.Separator) -> Int {
  amount = if separator == ';' { Euros.read(with_decimal_point(cell)) } else { Euros.read(cell) }
  if amount is some(toll) and 0 <= toll <= highest_toll { return toll.units }
  fail not_a(cell, "toll from 0.00 to {highest_toll}")
}

// A spreadsheet that writes semicolons also writes 7,50, and means fifteen hundred by 1.500.
fn with_decimal_point(cell: Str) -> Text {
  (euros, decimals) = cell.cut(if cell.has(',') { ',' } else { '.' })
  cents = decimals else "00"
  if is_digits(euros) and is_digits(cents) and cents.size <= 2 { return "{euros}.{cents}" }
  fail not_a(cell, "toll such as 7,50 or 1500, with at most two decimals")
}

fn is_digits(text: Str) -> Bool {
  not text.is_empty() and text.bytes.all(byte => byte.is_digit())
}

fn not_a(cell: Str, wanted: Str) -> Unreadable {
  Unreadable { reason: "“{cell.first_bytes(40)}” isn't a {wanted}." }
}
