// The slab with everything that lies on it, in a frame that can be zoomed.
import extra/gestures { Pointers }
import ../chalking
import ../double_presses { is_second_press }
import ../dragging { Grip }
import ../game
import ../keys
import ../rules/geometry { scene_height, scene_width }
import ../viewpoint { point_in_window, point_under }
import ./chalk_marks { ChalkMarks }
import ./frame { Frame }
import ./marks { Marks }
import ./parade { Parade }
import ./scenery { Scenery }
import ./template { Template }

pub view Stage() {
  // A press becomes a drag, a pan, a pinch or a tap. A tap on the rock chalks a print or lets go of
  // the template. The frame takes the pointer, so the rest of the press is heard out here.
  var in_frame = Pointers.new()
  var is_on_rock = false

  fn press(event: PointerEvent) {
    @in_frame.press(in_window(event))
    if @in_frame.count() > 1 { dragging.take_back() }
  }

  // The frame has to follow a finger that's dragging, in case another joins it. But the slab stays
  // still until then.
  fn hold_still(event: PointerEvent) {
    if event.touch and dragging.is_dragging { frame.hold_still() }
  }

  fn move(event: PointerEvent) {
    _ = @in_frame.move(in_window(event))
    hold_still(event)
    if dragging.is_dragging { dragging.move(event.id, point_in_window(event) else return) }
  }

  fn release(event: PointerEvent) {
    hold_still(event)
    dragging.release(event.id)
    is_rock_tapped = @in_frame.lift(in_window(event)) and @is_on_rock
    @is_on_rock = false
    if not is_rock_tapped { return }
    if not game.holds_chalk { return game.choose(none) }
    chalking.tap(point_in_window(event) else return)

    // The frame takes two quick taps as a call to zoom, which would move the next print away.
    frame.hold_still()
  }

  fn cancel(event: PointerEvent) {
    dragging.cancel()
    @in_frame.cancel(event)
    @is_on_rock = false
  }

  <div
    class="stage"
    role="presentation"
    on.pointermove={move(event)}
    on.pointerup={release(event)}
    on.pointercancel={cancel(event)}
    // Quick taps on the slab all count.
    on.click={event.stop_propagation()}
  >
    <Frame on.press={press(value)}>
      <div class="picture">
        <div class="layers" class.dusk={game.is_parading}>
          <Scenery slab={game.puzzle.slab} seed={game.number}/>
          if not game.layout.chalk.is_empty() {
            <ChalkMarks slab={game.puzzle.slab} chalk={game.layout.chalk}/>
          }
          if game.parade is some(solution) {
            <Parade key={game.number} solution={solution}/>
          } else {
            <Templates on.press_rock={@is_on_rock = true}/>
          }
        </div>
      </div>
    </Frame>
  </div>
}

// A press and its end are heard by different elements, so both are measured from the window.
fn in_window(event: PointerEvent) -> PointerEvent {
  PointerEvent { ..event, x: event.client_x, y: event.client_y }
}

view Templates(on.press_rock) {
  // A template says which part of it was pressed, and the press then bubbles up to the <svg>.
  var pressed: (Int, Grip)? = none

  fn press(event: PointerEvent) {
    part = @pressed.take()
    if event.button != 0 or is_second_press(event) { return }
    if part is some((index, grip)) and not game.holds_chalk {
      dragging.grab(index, grip, event.id, point_under(event))
    }

    if not dragging.is_dragging { return on.press_rock() }

    // The frame would pan. But it has to hear of a finger, which may be half of a pinch.
    if not event.touch { event.stop_propagation() }
  }

  <svg
    id="templates"
    // With the focus here, the frame leaves the arrow keys to the template or the chalk.
    tabindex={if game.holds_chalk { 0 } else { -1 }}
    class.chalking={game.holds_chalk}
    class.dragging={dragging.is_dragging}
    viewBox="0 0 {scene_width} {scene_height}"
    role="img"
    aria-label="A slab with {game.puzzle.slab.prints.size} footprints"
    on.keydown={keys.press_on_slab(event)}
    on.pointerdown={press(event)}
    // With this, a drag is followed outside the slab too.
    on.pointermove={}
  >
    for index, fit in game.surveyed.fits key index {
      if game.chosen != index {
        <Template fit={fit} is_chosen={false} on.grab={@pressed = (index, value)}/>
      }
    }
    if game.chosen is some(index) {
      <Template
        fit={game.surveyed.fits[index]}
        is_chosen={true}
        on.grab={@pressed = (index, value)}
      />
    }
    <Marks/>
  </svg>
}
