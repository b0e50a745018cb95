// Plays the day on the diagram, with a dot for each vehicle.
import icons { Icon }
import ../closure_state
import ../plan_state
import ../rules/clock
import ../rules/closure { is_disturbed }
import ../rules/plan_impact { first_job }
import ../rules/trip { Place, Trip }
import ../slider { Slider }
import ../state
import ./layout { Layout }
import ./subject

// Five minutes pass in each second.
const speed = 300.0

// The time on the replay's clock, in seconds since midnight, or none when there's no replay.
pub var time: F64? = none
var is_playing = false

// A dot is lit if its trip is one of those that the page is about.
data Dot { place: Place, lane: Int, is_lit: Bool }

live dots = @time.map(now => dots_at(now)) else []

fn dots_at(now: F64) -> List<Dot> {
  state.trips.filter_map(trip => {
    Dot { place: try trip.place_at(now), lane: trip.ticket.number % 7, is_lit: is_lit(trip) }
  })
}

fn is_lit(trip: Trip) -> Bool {
  match subject.shown {
    :kept_trips => state.picks.keeps(trip)
    :closure => is_disturbed(trip, closure_state.closed, closure_state.period)
    :plan => first_job(trip, plan_state.best) is not none
  }
}

pub fn whole_seconds(now: F64) -> Int { now.floor().to_int_clamped(0, clock.day - 1) }

fn start() {
  from = match subject.shown {
    :kept_trips => 7 * clock.hour
    :closure => closure_state.period.start() - 20 * clock.minute
    :plan => plan_state.first_start - 20 * clock.minute
  }

  @time = F64(clock.time_of_day(from))
  @is_playing = true
}

fn stop() {
  @time = none
  @is_playing = false
}

task play {
  run while @is_playing

  var last_frame = await Window.next_frame()
  loop {
    frame = await Window.next_frame()

    // A hidden tab gets no frames, so a long gap counts as a short one.
    passed = min(frame - last_frame, 100.0) / 1000.0 * speed
    @time = @time.map(now => (now + passed) % F64(clock.day))
    last_frame = frame
  }
}

pub view Dots(layout: Layout) {
  <path class="dots" d={dot_path(layout, is_lit: false)}/>
  <path class="dots lit" d={dot_path(layout, is_lit: true)}/>
}

// A line of no length is drawn as a dot, so one path can hold hundreds of them.
fn dot_path(layout: Layout, is_lit: Bool) -> Text {
  var path = ""
  for dot in @dots {
    if dot.is_lit != is_lit { continue }
    line = layout.line(dot.place.stretch)
    point = line.at(dot.place.progress * line.length(), aside: 4.5 + 2.2 * F64(dot.lane))
    path.add("M{point.x.to_fixed(1)} {point.y.to_fixed(1)}h0")
  }

  path
}

// The first button stays the same element as the replay starts and stops, so it keeps the focus.
pub view ReplayControls() {
  <button
    id="play"
    class="plain play"
    on.click={if @time is none { start() } else { @is_playing = not @is_playing }}
  >
    <Icon name={if @is_playing { icons.pause } else { icons.play }}/>
    if @time is none { "Watch the day" } else if @is_playing { "Pause" } else { "Play" }
  </button>
  if @time is some(now) {
    <time>{clock.text(whole_seconds(now))}</time>
    <Slider
      class="slider"
      aria-label="Time of day"
      aria-valuetext={clock.text(whole_seconds(now))}
      min="0"
      max={clock.day / clock.minute - 1}
      position={whole_seconds(now) / clock.minute}
      on.grab={@is_playing = false}
      on.slide={@time = F64(value * clock.minute)}
    />
    <span class="on-road">
      <b>"{@dots.count(dot => dot.is_lit)}"</b> " of {@dots.size} on the road"
    </span>
    <button
      class="plain stop"
      aria-label="End the replay"
      on.click={
        stop()
        Window.focus("play")
      }
    >
      <Icon name={icons.x}/>
    </button>
  }
}
