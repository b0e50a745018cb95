// Reads someone's own day from a CSV file. One fault refuses the whole file, since figures from
// part of a day would mislead. Its size comes first, and then `read_rows` goes from the top.
import csv
import ../trip { Ticket }
import ./cells { BadRow, columns, is_possible, not_six_cells, read_ticket }
import ./rows { Row, Rows }
import ./stray_byte

pub data Unreadable { reason: Text }

pub const not_utf8 = Unreadable { reason: "It isn't UTF-8 text." }

const most_megabytes = 100
const most_trips = 1_000_000

pub fn check_size(bytes: Int) fails Unreadable {
  claim succeeds == (bytes <= 100_000_000)

  if bytes > most_megabytes * 1_000_000 {
    fail Unreadable { reason: "It's over {most_megabytes} MB." }
  }
}

spec fn is_a_day(tickets: [Ticket]) -> Bool {
  1 <= tickets.size <= 1_000_000 and every ticket in tickets { is_possible(ticket) }
}

pub fn read(text: Str) -> List<Ticket> fails Unreadable {
  claim if succeeds { is_a_day(result) }

  read_rows(Rows(text, stray: none))
}

// Reads a file that may not be UTF-8.
pub fn read_bytes(file: [u8]) -> List<Ticket> fails Unreadable {
  claim if succeeds { is_a_day(result) }

  bytes = file.strip_prefix("\u{feff}") else file
  if bytes.utf8() is some(text) { return read(text) }

  (mended, stray) = stray_byte.mend(bytes)
  read_rows(Rows(mended.utf8() else panic("it has been mended"), stray))
}

fn read_rows(take rows: Rows) -> List<Ticket> fails Unreadable {
  claim if succeeds { is_a_day(result) }

  check_first_row(rows.next())

  var tickets = List<Ticket>()
  while rows.next() is some(row) {
    number = tickets.size + 1
    tickets.push(match row {
      :blank => continue
      :not_csv(error) => fail bad_csv(error)
      _ if number > most_trips => fail Unreadable {
        reason: "It has more than {most_trips.with_commas()} trips.",
      }
      :has_stray_byte => fail bad_trip(number, BadRow { reason: "it isn't UTF-8 text." })
      :too_many_cells => fail bad_trip(number, not_six_cells)
      :cells(texts) => read_ticket(number, texts, rows.separator) catch e {
        fail bad_trip(number, e)
      }
    })
  }

  if tickets.is_empty() { fail Unreadable { reason: "It has no trips." } }
  tickets
}

// The row is none if the file has no rows at all.
fn check_first_row(row: Row?) fails Unreadable {
  match row {
    some(:cells(names)) if names.map(name => name.lower_ascii()) == columns => return
    some(:has_stray_byte) => fail not_utf8
    some(:not_csv(error)) => fail bad_csv(error)
    else => fail Unreadable { reason: "Its first row has to be {columns.join(",")}." }
  }
}

fn bad_csv(error: csv.ParseError) -> Unreadable { Unreadable { reason: "It isn't CSV: {error}." } }

fn bad_trip(number: Int, fault: BadRow) -> Unreadable {
  Unreadable { reason: "Trip {number}: {fault.reason}" }
}
