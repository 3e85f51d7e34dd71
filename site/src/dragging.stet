// A template in someone's hand. Each place is worked out from where the drag began, so a template
// that has run into a limit comes back with the pointer.
import ./game
import ./hand
import ./moves
import ./rules/animals { Animal }
import ./rules/geometry { Point }
import ./rules/handling { Change, Ring, bowed, changed, new_template, pulled_by }
import ./rules/source { Source }
import ./rules/trail { Trail }

pub type Grip = sheet | ring(Ring) | bow

// `resting` is where the template lay before, which is none for one from the tray. `held_before`
// is the template that was in hand until this one was taken.
data Drag {
  pointer: Int,
  grip: Grip,
  start: Trail,
  resting: Trail?,
  from: Point,
  held_before: Source?,
}

// The template may have been lifted, or another chosen, while the pointer was down.
fn Drag.has_template(self) -> Bool { game.resting_trail == @resting }

var drag: Drag? = none

pub live is_dragging = @drag is not none

// The templates leave the page when the animals walk, and lose their hold on the mouse. If it were
// then let go off the stage, the drag would never end, and the keys would go on waiting for it.
task drop_for_parade {
  run while game.is_parading

  @drag = none
}

pub fn grab(index: Int, grip: Grip, pointer: Int, at: Point) {
  if @is_dragging { return }
  held_before = game.held
  hand.choose(index)
  begin(grip, pointer, at, held_before)
}

pub fn grab_from_tray(animal: Animal, pointer: Int, at: Point) {
  if @is_dragging { return }
  held_before = game.held
  hand.take_from_tray(new_template(animal, at))
  begin(:sheet, pointer, at, held_before)
}

fn begin(grip: Grip, pointer: Int, from: Point, held_before: Source?) {
  start = game.chosen_trail else return
  @drag = Drag { pointer, grip, start, resting: game.resting_trail, from, held_before }
}

pub fn move(pointer: Int, to: Point) {
  current = @drag else return
  if current.pointer != pointer or not current.has_template() { return }
  shift = to - current.from
  hand.move_to(match current.grip {
    :sheet => changed(current.start, Change { shift })
    :bow => bowed(current.start, shift)
    :ring(ring) => pulled_by(current.start, ring, shift, game.free_places)
  })
}

pub fn release(pointer: Int) {
  if @drag?.pointer != pointer { return }
  @drag = none
  moves.put_down()
}

pub fn cancel() {
  @drag = none
  hand.put_back()
}

// Afterward, it's as if the template had never been touched.
pub fn cancel_and_restore_hand() {
  current = @drag else return
  cancel()
  if current.has_template() { hand.hold(current.held_before) }
}
