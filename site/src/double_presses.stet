// The second half of a double click or tap mustn't work a control that the first half brought up.
// Stet sees to that for a button or a link that has just come under the pointer. So what a new
// control needs depends on its kind:
//
// - Most buttons need nothing.
// - A button that stays in its place but has a new job after a press is a `OnceButton`.
// - A slider is a `Range`, and a dialog is a `Panel` (views/panel.stet).
// - Anything else that acts as the pointer comes down does as the slab does. It asks
//   `is_second_press`, and gives its own clicks to `let_repeat`.
import ./rules/geometry { Point }

// A press isn't counted until it ends, so one that's beginning gets as long as a slow double click.
const slow_double_press = 750ms

// A browser counts a mouse's clicks well, but misses a double tap unless it's very quick and close.
const double_tap = 500ms

// The second half may land this many pixels from the first.
const mouse_slip = 8.0
const finger_slip = 40.0

var last_click: PointerEvent? = none

// The page and `Panel` call this for every click that reaches them. The keyboard's have no count.
pub fn note(click: PointerEvent) {
  @last_click = if click.click_count > 0 { click } else { none }
}

// Keeps a click from being noted, so that quick presses on its control all count.
pub fn let_repeat(click: PointerEvent) { click.stop_propagation() }

pub fn is_second_press(press: PointerEvent) -> Bool { follows_click(press, slow_double_press) }

fn follows_click(event: PointerEvent, within: Duration) -> Bool {
  first = @last_click else return false
  gap = Point { x: event.client_x - first.client_x, y: event.client_y - first.client_y }
  slip = if event.touch { finger_slip } else { mouse_slip }
  event.time_stamp - first.time_stamp < F64(within.ms()) and gap.length() < slip
}

// A button that acts once for a double click or tap.
pub view OnceButton(on.press, children: view(), ...button) {
  fn click(event: PointerEvent) {
    is_second = event.click_count > 1 or (event.touch and follows_click(event, double_tap))
    if not is_second { on.press() }
  }

  <button ... on.click={click(event)}>children()</button>
}

// A slider's input, which the second half of a double press can't move. `on.slide` is given the
// amount by which the value has changed.
pub view Range(low: F64, high: F64, step: F64, now: F64, on.slide: F64, ...input) {
  // The browser moves the thumb at any press, and can't always be stopped. It goes back to `now`.
  var is_second = false

  <input
    ...
    type="range"
    min={low}
    max={high}
    step={step}
    value={now}
    on.pointerdown={@is_second = is_second_press(event)}
    on.input={if not @is_second { on.slide(value - now) }}
    on.pointerup={@is_second = false}
    on.pointercancel={@is_second = false}
    on.click={let_repeat(event)}
  />
}
