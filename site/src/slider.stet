// A slider that a finger can scroll the page from. The browser's own moves as soon as it's touched,
// before anyone can tell what the finger will do.
import browser
import ./double_clicks

// A finger that has landed may still tap, drag or scroll.
type Finger = away | landed(x: F64, y: F64) | dragging | scrolling

// `on.grab` tells of a mouse's press, a tap or a sideways drag, and not of a key.
pub view Slider(position: Int, on.slide: Int, on.grab, ...input) {
  var finger = Finger.away
  var is_sideways = false

  // The value that a finger has landed on, which counts if it lifts without scrolling.
  var touched: Int? = none

  fn land(event: PointerEvent) {
    @finger = if event.touch or event.pen { :landed(event.client_x, event.client_y) } else { :away }
    @is_sideways = false
    @touched = none
    if @finger == :away { on.grab() }
  }

  // A touch can't be canceled if the page is already scrolling, or still gliding from a swipe.
  fn notice_scrolling(touch: browser.Event) {
    if not touch.cancelable { @finger = :scrolling }
  }

  // The browser may yet take a slanting move for a scroll, so that waits until the finger lifts.
  fn move(event: PointerEvent) {
    :landed(x, y) = @finger else return
    @is_sideways = (event.client_x - x).abs() > 2.0 * (event.client_y - y).abs()
  }

  // A value that isn't passed on leaves the slider at its position.
  fn slide(to: Int) {
    if @finger is :landed(_, _) and @is_sideways {
      @finger = :dragging
      on.grab()
    }

    if @finger is :away | :dragging { on.slide(to) } else { @touched = to }
  }

  fn lift() {
    if @finger is :landed(_, _) and not double_clicks.is_tap_ignored {
      on.grab()
      if @touched is some(to) { on.slide(to) }
    }

    @finger = :away
  }

  // A browser with no touch events never says that a scroll has ended, so a key ends it too.
  <input
    ...
    type="range"
    value={position}
    on.pointerdown={land(event)}
    on.pointermove={move(event)}
    on.pointerup={lift()}
    on.pointercancel={@finger = :scrolling}
    on.touchstart={notice_scrolling(browser.event_of(event.handle) else return)}
    on.touchend={@finger = :away}
    on.touchcancel={@finger = :away}
    on.keydown={@finger = :away}
    on.input={slide(value)}
  />
}
