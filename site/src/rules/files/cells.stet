// Reads one row's cells as a ticket.
import csv
import ../clock { TimeOfDay }
import ../network { Junction, route }
import ../trip { Euros, Ticket, Vehicle }

pub const columns: List<Text> = ["vehicle", "entry", "exit", "entered", "left", "toll"]

// Its reason follows the trip's number, as in "Trip 3: it needs six cells."
pub data BadRow { reason: Text }

pub const not_six_cells = BadRow { reason: "it needs six cells." }

// This keeps the sums of a file's tolls far from overflowing.
const highest_toll: Euros = 10_000

// A trip that's past either of these has a wrong time, and would be on the road at the wrong hours.
const longest_hours = 12
const fastest_km_per_hour = 300

// It takes at most 12 hours, and averages at most 300 km/h.
pub spec fn is_possible(ticket: Ticket) -> Bool {
  meters = ticket.way().sum(stretch => Int(stretch.meters))
  0 < ticket.seconds <= 12 * 3600 and meters * 3600 <= 300_000 * ticket.seconds
}

// A row is refused for the first of these steps that fails, which isn't the order of its cells.
pub fn read_ticket(number: Int, row: [Text], separator: csv.Separator) -> Ticket fails BadRow {
  claim if succeeds { is_possible(result) }

  [class, from, to, start, end, amount] = row else fail not_six_cells

  entry = read_junction(from)
  exit = read_junction(to)
  if entry == exit { fail BadRow { reason: "it leaves where it entered." } }

  // A trip that leaves earlier on the clock than it entered has run past midnight.
  entered = read_time(start)
  seconds = clock.time_of_day(read_time(end) - entered)
  if seconds > longest_hours * clock.hour {
    fail BadRow { reason: "it takes more than {longest_hours} hours." }
  }

  if trip.length(route(entry, exit)) * clock.hour > fastest_km_per_hour * 1000 * seconds {
    fail BadRow { reason: "it averages more than {fastest_km_per_hour} km/h." }
  }

  vehicle = read_vehicle(class)
  toll = read_toll(amount, separator)
  Ticket { number, vehicle, entry, exit, entered, seconds, toll }
}

fn read_vehicle(cell: Str) -> Vehicle {
  Vehicle.from_name(cell.lower_ascii())
    else fail not_a(cell, "car, van, truck, coach or motorcycle")
}

fn read_junction(cell: Str) -> Junction {
  Junction.all.first_where(
    it => cell.equals_no_case_ascii(it.title) or cell.equals_no_case_ascii(it.letter)
  ) else fail not_a(cell, "junction on this motorway")
}

fn read_time(cell: Str) -> TimeOfDay {
  clock.read(cell) else fail not_a(cell, "time such as 07:30")
}

fn read_toll(cell: Str, separator: csv.Separator) -> Int {
  amount = if separator == ';' { Euros.read(with_decimal_point(cell)) } else { Euros.read(cell) }
  if amount is some(toll) and 0 <= toll <= highest_toll { return toll.units }
  fail not_a(cell, "toll from 0.00 to {highest_toll}")
}

// A spreadsheet that writes semicolons also writes 7,50, and means fifteen hundred by 1.500.
fn with_decimal_point(cell: Str) -> Text {
  (euros, decimals) = cell.cut(if cell.has(',') { ',' } else { '.' })
  cents = decimals else "00"
  if is_digits(euros) and is_digits(cents) and cents.size <= 2 { return "{euros}.{cents}" }
  fail not_a(cell, "toll such as 7,50 or 1500, with at most two decimals")
}

fn is_digits(text: Str) -> Bool {
  not text.is_empty() and text.bytes.all(byte => byte.is_digit())
}

fn not_a(cell: Str, wanted: Str) -> BadRow {
  BadRow { reason: "“{cell.first_bytes(40)}” isn't a {wanted}." }
}
