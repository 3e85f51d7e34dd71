// The slab with everything that lies on it, in a frame that can be zoomed.
import extra/zoomable { Zoom, Zoomable }
import ../dragging { Grip }
import ../game
import ../hints
import ../rules/geometry { Point, scene_height, scene_width }
import ../viewpoint { middle_of, point_under }
import ./parade { Parade }
import ./paths { placement }
import ./scenery { Scenery }
import ./template { Template }

// A press that moves by fewer pixels than this is a tap.
const tap_slack = 6.0

var zoom = Zoom.new()

task zoom_out {
  restart on game.number, game.is_parading

  @zoom = Zoom.new()
}

pub fn middle_of_view() -> Point { middle_of(@zoom) }

pub view Stage() {
  // Where in the window the rock was pressed. That becomes a pan or a tap, and a tap lets go of the
  // template. The frame takes the pointer, so the end of the press is heard out here.
  var rock_press: Point? = none

  fn release(event: PointerEvent) {
    start = @rock_press.take() else return
    if start.distance_to(window_point(event)) < tap_slack { game.choose(none) }
  }

  <div class="stage" on.pointerup={release(event)} on.pointercancel={@rock_press = none}>
    <Zoomable label="The slab" zoom={edit @zoom} most={4.0} fills={true}>
      <div class="picture">
        <div class="layers" class.dusk={game.is_parading}>
          <Scenery slab={game.puzzle.slab} seed={game.number}/>
          if game.parade is some(solution) {
            <Parade key={game.number} solution={solution}/>
          } else {
            <Templates on.press_rock={@rock_press = value}/>
          }
        </div>
      </div>
    </Zoomable>
  </div>
}

fn window_point(event: PointerEvent) -> Point { Point { x: event.client_x, y: event.client_y } }

view Templates(on.press_rock: Point) {
  // A template says which part of it was pressed, and the press then bubbles up to the <svg>.
  var pressed: (Int, Grip)? = none

  fn press(event: PointerEvent) {
    part = @pressed.take()
    if event.button != 0 { return }
    if part is some((index, grip)) { dragging.grab(index, grip, event.id, point_under(event)) }

    // A press on the rock is left to the frame, which pans.
    if dragging.is_dragging { event.stop_propagation() } else { on.press_rock(window_point(event)) }
  }

  <svg
    id="templates"
    // With the focus here, the frame leaves the arrow keys to the template.
    tabindex="-1"
    class.dragging={dragging.is_dragging}
    viewBox="0 0 {scene_width} {scene_height}"
    role="img"
    aria-label="A slab with {game.puzzle.slab.prints.size} footprints"
    on.pointerdown={press(event)}
    on.pointermove={dragging.move(event.id, point_under(event))}
    on.pointerup={dragging.release(event.id)}
    on.pointercancel={dragging.cancel()}
  >
    for index, fit in game.surveyed.fits key index {
      if game.chosen != index {
        <Template fit={fit} is_chosen={false} on.grab={@pressed = (index, value)}/>
      }
    }
    if game.chosen is some(index) {
      <Template
        fit={game.surveyed.fits[index]}
        is_chosen={true}
        on.grab={@pressed = (index, value)}
      />
    }
    <Marks/>
  </svg>
}

// These circle the prints that two templates claim, and those that a hint is about.
view Marks() {
  <g class="marks">
    for i, place in (hints.clue?.prints else []) key i {
      <circle class="clue" r="25" transform={placement(place, 0.0)}/>
    }
    for i, print in game.puzzle.slab.prints key i {
      if game.surveyed.claimants[i] > 1 {
        <circle class="contested" cx={print.at.x} cy={print.at.y} r="21"/>
      }
    }
  </g>
}
