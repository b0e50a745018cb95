// Makes a double click or tap do just what one does. A button can't see to that by itself, since
// the first click may move it or take it away, and the second lands on whatever is there then.
import browser

// Not every browser counts taps, so one that's this close to the last also makes a double tap.
const double_tap_ms = 500.0
const double_tap_pixels = 24.0

data Tap { x: F64, y: F64, ms: F64 }

fn Tap.repeats(self, last: Tap) -> Bool {
  @ms - last.ms < double_tap_ms and (@x - last.x).hypot(@y - last.y) < double_tap_pixels
}

var last_tap: Tap? = none
var is_tap_repeated = false
var is_ignoring = false

// A tap on a slider makes no click to drop, so a slider has to ask.
pub live is_tap_ignored = @is_ignoring and @is_tap_repeated

// If the click that's being handled turns out to begin a double click, the rest does nothing.
// Each button that changes the plan calls this in its handler, since such a change can't be undone.
pub fn ignore_rest() { @is_ignoring = true }

// These capture, so that they hear each event before any control does.
task listen {
  window.on_pointerdown(event => note_tap(event), capture: true)
  window.on_mousedown(event => drop_if_ignored(event), capture: true)
  window.on_click(event => drop_if_ignored(event), capture: true)
  await sleep(forever)
}

fn note_tap(event: browser.PointerEvent) {
  @is_tap_repeated = false
  if event.pointer_type != "touch" { return }

  tap = Tap { x: event.client_x, y: event.client_y, ms: event.time_stamp }
  @is_tap_repeated = @last_tap is some(last) and tap.repeats(last)
  @last_tap = tap
  if not @is_tap_repeated { @is_ignoring = false }
}

fn drop_if_ignored(event: MouseEvent) {
  // The detail counts the clicks in a row. It's 0 for a click that a key made.
  is_repeat = event.detail > 1 or (event.detail == 1 and @is_tap_repeated)
  if not is_repeat { @is_ignoring = false }
  if @is_ignoring {
    event.prevent_default()
    event.stop_propagation()
  }
}
