// The slab with everything that lies on it, in a frame that can be zoomed.
import ../address
import ../double_presses
import ../dragging
import ../game
import ../hand
import ../keys
import ../presses { Handhold }
import ../rules/geometry { scene_height, scene_width }
import ./chalk_marks { ChalkMarks }
import ./frame { Frame }
import ./marks { Marks }
import ./parade { Parade }
import ./scenery { Scenery }
import ./template { Template }

pub view Stage() {
  <div
    class="stage"
    role="presentation"
    // The frame takes the pointer, so the rest of a press is heard out here.
    on.pointermove={presses.move(event)}
    on.pointerup={presses.end(event)}
    on.pointercancel={presses.cancel(event)}
    on.click={double_presses.let_repeat(event)}
  >
    <Frame on.press={presses.begin_pan_or_pinch(value)}>
      <div class="picture">
        <div class="layers" class.dusk={game.is_parading}>
          <Scenery slab={game.puzzle.slab} seed={address.number}/>
          if not game.layout.chalk.is_empty() {
            <ChalkMarks slab={game.puzzle.slab} chalk={game.layout.chalk}/>
          }
          if game.parade is some(solution) {
            <Parade key={address.number} solution={solution}/>
          } else {
            <Templates/>
          }
        </div>
      </div>
    </Frame>
  </div>
}

view Templates() {
  // A template says which part of it was pressed, and the press then bubbles up to the <svg>.
  var pressed: Handhold? = none

  <svg
    id="templates"
    // With the focus here, the frame leaves the arrow keys to the template or the chalk.
    tabindex={if hand.holds_chalk { 0 } else { -1 }}
    class.chalking={hand.holds_chalk}
    class.dragging={dragging.is_dragging}
    viewBox="0 0 {scene_width} {scene_height}"
    role="img"
    aria-label="A slab with {game.puzzle.slab.prints.size} footprints"
    on.keydown={keys.press_on_slab(event)}
    on.pointerdown={presses.begin_drag_or_tap(event, @pressed.take())}
    // With this, a drag is followed outside the slab too.
    on.pointermove={}
  >
    for index, fit in game.surveyed.fits key index {
      if game.chosen != index {
        <Template fit={fit} is_chosen={false} on.grab={@pressed = Handhold { index, grip: value }}/>
      }
    }
    if game.chosen is some(index) {
      <Template
        fit={game.surveyed.fits[index]}
        is_chosen={true}
        on.grab={@pressed = Handhold { index, grip: value }}
      />
    }
    <Marks/>
  </svg>
}
