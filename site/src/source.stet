// The dialog that says where the trips come from, and lets people download or replace them.
import browser
import icons { Icon }
import uploads
import widgets/dialog
import widgets/toasts
import ./double_clicks
import ./rules/files/ticket_reader
import ./rules/files/ticket_writer
import ./rules/trip { Ticket }
import ./state
import ./words

pub view SourceButton() {
  var is_open = false

  <button class="ghost" on.click={@is_open = true}>
    <Icon name={icons.file_spreadsheet}/>"Trip data"
  </button>
  if @is_open { <SourceDialog on.close={@is_open = false}/> }
}

fn download() {
  Files.download(File([ticket_writer.write(state.trips.map(trip => trip.ticket))], "trips.csv"))
}

fn read(file: File) -> List<Ticket> {
  ticket_reader.check_size(Files.size(file))

  // The browser decodes text much faster, but doesn't say where it stops being UTF-8.
  if await Files.read_text(file) is some(text) { return ticket_reader.read(text) }
  ticket_reader.read_bytes(await Files.read_bytes(file) else fail ticket_reader.not_utf8)
}

view SourceDialog(on.close) {
  var problem = ""

  action open(files: List<File>) {
    restart if running

    // Loading just one of several would pass part of a day off as all of it.
    if files.size > 1 {
      @problem = "Those files weren't loaded. Put the whole day in one file."
      return
    }

    file = files.first() else return
    tickets = (await read(file)) catch e {
      @problem = "That file wasn't loaded. {e.reason}"
      return
    }

    state.use_own_trips(tickets)
    toasts.show("Loaded {words.trip_count(tickets.size)}.", kind: :success)
    await on.close()
  }

  <dialog.Dialog aria-label="Trip data" on.close={on.close()}>
    <h2>"Trip data"</h2>
    <p>
      "The booths only know where and when each vehicle entered and left, and what it paid. "
      "The rest is worked out from that. To try your own day on this motorway, load a file like this one."
    </p>
    <pre>"vehicle,entry,exit,entered,left,toll\ntruck,Anchor Bay,Eastgate,07:30,08:37,18.70"</pre>
    <uploads.DropZone class="empty" on.files={open(value)}>
      <uploads.FileButton accept=".csv,text/csv" multiple={false} on.files={open(value)}>
        "Load a CSV file"
      </uploads.FileButton>
      <small>"Or drop one here. It stays in this tab, until you reload."</small>
    </uploads.DropZone>
    if @problem != "" { <p class="alert danger" role="alert">{@problem}</p> }
    <footer class="row">
      <button on.click={download()}>"Download these trips"</button>
      if not state.is_made_up {
        <button
          on.click={
            double_clicks.ignore_rest()
            state.use_made_up_trips()
            on.close()
          }
        >
          "Use the made-up day"
        </button>
      }
      <button class="primary end" on.click={on.close()}>"Close"</button>
    </footer>
  </dialog.Dialog>
}
