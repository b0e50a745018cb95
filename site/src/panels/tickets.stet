// The list of the kept trips. Each opens a receipt, to check how its toll was shared.
import fields
import extra/data_table { Query, column }
import ../rules/clock
import ../rules/trip { Ticket, Trip, Vehicle }
import ../state
import ../words
import ./receipt { Receipt }
import ./vehicles { VehicleIcon }

// `position` is where the trip is in `state.trips`.
data Row {
  position: Int,
  number: Int,
  vehicle: Vehicle,
  entry: Text,
  exit: Text,
  entered: Int,
  meters: Int,
  toll: Int,
}

Row is fields.Fields

fn kept_rows() -> List<Row> {
  var rows = List<Row>()
  for position, trip in state.trips {
    if not state.picks.keeps(trip) { continue }
    ticket = trip.ticket
    rows.push(Row {
      position,
      number: ticket.number,
      vehicle: ticket.vehicle,
      entry: ticket.entry.title,
      exit: ticket.exit.title,
      entered: ticket.entered,
      meters: trip.meters(),
      toll: ticket.toll,
    })
  }

  rows
}

pub view TicketList() {
  var opened: Trip? = none
  var query = Query { page_size: 10 }

  live columns = [
    column("number", "Trip"),
    column("vehicle", "Class"),
    column("entry", "Entry"),
    column("exit", "Exit"),
    column("entered", "Entered"),
    column("meters", "Distance"),
    column("toll", "Toll"),
  ]
  live table = data_table.table(
    kept_rows(),
    row => "{row.number}",
    @columns,
    @query,
    default_sort: "number",
    on.query: @query = value,
  )

  <section class="box tickets" aria-label="The trips">
    <header><h2>"Check any trip"</h2><span class="key">"Click one for its receipt."</span></header>
    <data_table.Table table={@table} label="The kept trips" empty="No trips are left.">
      view cell(row, field) {
        match field {
          "number" => {
            <button
              class="link row-link"
              aria-label="Receipt for trip {row.number}"
              on.click={@opened = state.trips[row.position]}
            >
              "No. {row.number}"
            </button>
          }
          "vehicle" => <span class="vehicle">
            <VehicleIcon vehicle={row.vehicle}/>{row.vehicle.title}
          </span>
          "entered" => "{clock.text(row.entered)}"
          "meters" => "{words.kilometers(row.meters)}"
          "toll" => "{words.euros(row.toll)}"
          else => "{@table.cell_text(row, field)}"
        }
      }
    </data_table.Table>
    <data_table.Footer table={@table}/>
    if @opened is some(trip) { <Receipt trip={trip} on.close={@opened = none}/> }
  </section>
}
