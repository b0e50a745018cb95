import icons { Icon }
import site
import widgets/toasts
import widgets/tooltips
import ./address { CopyLinkButton }
import ./answers { Answers }
import ./map/map { MapCard }
import ./map/subject
import ./panels/hours { HourChart }
import ./panels/starts { StartChart }
import ./panels/tickets { TicketList }
import ./panels/timeline { Timeline }
import ./panels/vehicles { VehicleChart }
import ./source { SourceButton }
import ./state
import ./words

const config = site.Config { base: "./" }

// A larger file could crash the tab just by being read.
claim before Files.read_bytes(file) {
  any Files.size(measured) returned bytes { measured == file and bytes <= 100_000_000 }
}

claim before Files.read_text(file) {
  any Files.size(measured) returned bytes { measured == file and bytes <= 100_000_000 }
}

view Page() {
  <div class="app">
    <Masthead/>
    <main class="board">
      <MapCard/>
      <Answers/>
      <div class="under">
        match subject.shown {
          :kept_trips => { <HourChart/><VehicleChart/> }
          :closure => <StartChart/>
          :plan => <Timeline/>
        }
      </div>
      if state.topic == :tolls { <TicketList/> }
    </main>
    <tooltips.Tooltips popup_class="tip"/>
    <toasts.ToastList/>
  </div>
}

view Masthead() {
  <header class="masthead">
    <span class="logo"><Icon name={icons.split}/></span>
    <hgroup>
      <h1>"Who Uses This Stretch"</h1>
      <p>
        "{words.trip_count(state.trips.size)} on the Dunmere toll motorway, "
        if state.is_made_up { "on a made-up weekday" } else { "from your file" }
      </p>
    </hgroup>
    <div class="row">
      // A link can't carry someone's own file.
      if state.is_made_up { <CopyLinkButton/> }
      <SourceButton/>
    </div>
  </header>
}
