// What a press on the slab becomes.
//
// - It's a drag if it lands on a template, unless the chalk is in hand.
// - It's a tap if it lands anywhere else in the scene, and lifts without moving.
// - It's a pinch once a second finger is in the frame, whatever it was until then.
// - Anything else is a pan.
//
// The frame does the panning and the zooming by itself, so it only has to be held still at times.
import extra/gestures { Pointers }
import ./chalking
import ./double_presses { is_second_press }
import ./dragging { Grip }
import ./hand
import ./viewpoint { point_under }
import ./views/frame

// The part of a template that a press has landed on. `index` is its place in the survey.
pub data Handhold { index: Int, grip: Grip }

var in_frame = Pointers.new()
var may_be_tap = false

// The scene hears a press first. `handhold` is none if it's on the rock.
pub fn begin_drag_or_tap(event: PointerEvent, handhold: Handhold?) {
  if event.button != 0 or is_second_press(event) { return }
  if handhold is some(held) and not hand.holds_chalk {
    dragging.grab(held.index, held.grip, event.id, point_under(event) else return)
  }

  if not dragging.is_dragging {
    @may_be_tap = true
  } else if not event.touch {
    // The frame would pan. But it has to hear of a finger, which may be half of a pinch.
    event.stop_propagation()
  }
}

// The frame hears it next, and also hears any on the water beside the scene.
pub fn begin_pan_or_pinch(event: PointerEvent) {
  @in_frame.press(in_window(event))
  is_pinch = @in_frame.count() > 1
  if is_pinch { dragging.cancel_and_restore_hand() }
}

pub fn move(event: PointerEvent) {
  _ = @in_frame.move(in_window(event))
  hold_frame_under_drag(event)
  if dragging.is_dragging { dragging.move(event.id, point_under(event) else return) }
}

pub fn end(event: PointerEvent) {
  is_tap = @in_frame.lift(in_window(event)) and @may_be_tap
  @may_be_tap = false
  hold_frame_under_drag(event)
  dragging.release(event.id)
  if is_tap { tap(event) }
}

pub fn cancel(event: PointerEvent) {
  @in_frame.cancel(event)
  @may_be_tap = false
  dragging.cancel()
}

// A tap chalks a print, or else lets go of the template in hand.
fn tap(event: PointerEvent) {
  if not hand.holds_chalk { return hand.let_go() }
  chalking.tap(point_under(event) else return)

  // The frame takes two quick taps as a call to zoom, which would move the next print away.
  frame.hold_still()
}

// The frame follows a finger that's dragging, in case another joins it, but mustn't pan until then.
fn hold_frame_under_drag(event: PointerEvent) {
  if event.touch and dragging.is_dragging { frame.hold_still() }
}

// A press and its end are heard by different elements, so both are measured from the window.
fn in_window(event: PointerEvent) -> PointerEvent {
  PointerEvent { ..event, x: event.client_x, y: event.client_y }
}
