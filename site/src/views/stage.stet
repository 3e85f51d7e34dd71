// The slab with everything that lies on it, in a frame that can be zoomed.
import extra/gestures { Pointers }
import extra/zoomable { Zoom, Zoomable }
import ../chalking
import ../dragging { Grip }
import ../game
import ../hints
import ../keys
import ../rules/geometry { Point, scene_height, scene_width }
import ../viewpoint { centered_on, middle_of, point_in_window, point_under }
import ./chalk_marks { ChalkMarks }
import ./parade { Parade }
import ./paths { placement }
import ./scenery { Scenery }
import ./template { Template }

var zoom = Zoom.new()

task zoom_out {
  restart on game.number, game.is_parading

  @zoom = Zoom.new()
}

task follow_cursor {
  restart on chalking.cursor

  if chalking.cursor is some(place) and @zoom.scale > 1.0 { @zoom = centered_on(place, @zoom) }
}

pub fn middle_of_view() -> Point { middle_of(@zoom) }
pub fn focus() { Window.focus("templates") }

pub view Stage() {
  // A press on the rock becomes a pan, a pinch or a tap, and a tap chalks a print or lets go of the
  // template. The frame takes the pointer, so the rest of the press is heard out here.
  var on_rock = Pointers.new()
  var zoom_at_press = Zoom.new()

  fn press_rock(event: PointerEvent) {
    @on_rock.press(in_window(event))
    @zoom_at_press = @zoom
  }

  fn release(event: PointerEvent) {
    if not @on_rock.lift(in_window(event)) { return }
    if not game.holds_chalk { return game.choose(none) }
    chalking.tap(point_in_window(event) else return)

    // The frame takes two quick taps as a call to zoom, which would move the next print away.
    @zoom = @zoom_at_press
  }

  <div
    class="stage"
    on.pointermove={_ = @on_rock.move(in_window(event))}
    on.pointerup={release(event)}
    on.pointercancel={@on_rock.cancel(event)}
  >
    <Zoomable label="The slab" zoom={edit @zoom} most={4.0} fills={true}>
      <div class="picture">
        <div class="layers" class.dusk={game.is_parading}>
          <Scenery slab={game.puzzle.slab} seed={game.number}/>
          if not game.layout.chalk.is_empty() {
            <ChalkMarks slab={game.puzzle.slab} chalk={game.layout.chalk}/>
          }
          if game.parade is some(solution) {
            <Parade key={game.number} solution={solution}/>
          } else {
            <Templates on.press_rock={press_rock(value)}/>
          }
        </div>
      </div>
    </Zoomable>
  </div>
}

// A press and its end are heard by different elements, so both are measured from the window.
fn in_window(event: PointerEvent) -> PointerEvent {
  PointerEvent { ..event, x: event.client_x, y: event.client_y }
}

view Templates(on.press_rock: PointerEvent) {
  // A template says which part of it was pressed, and the press then bubbles up to the <svg>.
  var pressed: (Int, Grip)? = none

  fn press(event: PointerEvent) {
    part = @pressed.take()
    if event.button != 0 { return }
    if part is some((index, grip)) and not game.holds_chalk {
      dragging.grab(index, grip, event.id, point_under(event))
    }

    // A press on the rock is left to the frame, which pans.
    if dragging.is_dragging { event.stop_propagation() } else { on.press_rock(event) }
  }

  <svg
    id="templates"
    // With the focus here, the frame leaves the arrow keys to the template or the chalk.
    tabindex={if game.holds_chalk { 0 } else { -1 }}
    class.chalking={game.holds_chalk}
    class.dragging={dragging.is_dragging}
    viewBox="0 0 {scene_width} {scene_height}"
    role="img"
    aria-label="A slab with {game.puzzle.slab.prints.size} footprints"
    on.keydown={keys.press_on_slab(event)}
    on.pointerdown={press(event)}
    on.pointermove={dragging.move(event.id, point_under(event))}
    on.pointerup={dragging.release(event.id)}
    on.pointercancel={dragging.cancel()}
  >
    for index, fit in game.surveyed.fits key index {
      if game.chosen != index {
        <Template fit={fit} is_chosen={false} on.grab={@pressed = (index, value)}/>
      }
    }
    if game.chosen is some(index) {
      <Template
        fit={game.surveyed.fits[index]}
        is_chosen={true}
        on.grab={@pressed = (index, value)}
      />
    }
    <Marks/>
  </svg>
}

const cursor_corners = "M-30-16V-30H-16M16-30H30V-16M30 16V30H16M-16 30H-30V16"

// These circle the prints that two templates claim, and those that a hint is about. The chalk's
// cursor is drawn with them.
view Marks() {
  <g class="marks">
    for i, place in (hints.clue?.prints else []) key i {
      <circle class="clue" r="25" transform={placement(place, 0.0)}/>
    }
    for i, print in game.puzzle.slab.prints key i {
      if game.surveyed.claimants[i] > 1 {
        <circle class="contested" cx={print.at.x} cy={print.at.y} r="21"/>
      }
    }
    if chalking.cursor is some(place) {
      <path class="cursor" d={cursor_corners} transform={placement(place, 0.0)}/>
    }
  </g>
}
