// Tickets as a CSV file, so that people can take the made-up day away.
import csv
import ../clock
import ../trip { Euros, Ticket }
import ./cells { columns }

pub fn write(tickets: [Ticket]) -> Text {
  var out = csv.Writer.for_programs(',', line_ending: :lf)
  out.write_row(columns)
  for ticket in tickets {
    out.write_row([
      ticket.vehicle.name,
      ticket.entry.title,
      ticket.exit.title,
      clock.exact_text(ticket.entered),
      clock.exact_text(ticket.entered + ticket.seconds),
      "{Euros.units(ticket.toll)}",
    ])
  }

  out.take_text()
}
