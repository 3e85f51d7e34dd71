// The second half of a double click or tap mustn't work a control that the first half brought up.
// Stet drops it for a button that has just come under the pointer. This is for what Stet can't
// tell: a slider, the slab, and a button that stays in its place but has a new job.
import ./rules/geometry { Point }

// A slider and the slab keep their own clicks from being noted.
var last_click: PointerEvent? = none

// `Panel` calls this too, since the page doesn't hear a dialog's clicks. A click from the keyboard
// has a count of 0.
pub fn note(click: PointerEvent) {
  @last_click = if click.click_count > 0 { click } else { none }
}

// A press hasn't been counted when it begins, so this allows for a slow double click.
pub fn is_second_press(press: PointerEvent) -> Bool { follows_click(press, 750.0) }

// A browser counts two taps as one double tap only if they're very quick and close.
pub fn is_second_click(click: PointerEvent) -> Bool {
  click.click_count > 1 or (click.touch and follows_click(click, 500.0))
}

fn follows_click(event: PointerEvent, most_milliseconds: F64) -> Bool {
  first = @last_click else return false
  gap = Point { x: event.client_x - first.client_x, y: event.client_y - first.client_y }
  most_pixels = if event.touch { 40.0 } else { 8.0 }
  event.time_stamp - first.time_stamp < most_milliseconds and gap.length() < most_pixels
}
