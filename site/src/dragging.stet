// A template in someone's hand. Each place is worked out from where the drag began, so a template
// that has run into a limit comes back with the pointer.
import ./game
import ./rules/animals { Animal }
import ./rules/geometry { Point }
import ./rules/handling { Change, Ring, bowed, changed, pulled, ring_handle }
import ./rules/settling { nearest }
import ./rules/trail { Trail }

pub type Grip = sheet | ring(Ring) | bow

// `resting` is where the template lay before, which is none for one from the tray.
data Drag { pointer: Int, grip: Grip, start: Trail, resting: Trail?, from: Point }

var drag: Drag? = none

pub live is_dragging = @drag is not none

// The templates leave the page when the animals walk, so the end of a drag would never be heard.
task drop_for_parade {
  run while game.is_parading

  @drag = none
}

// A second finger is ignored.
pub fn grab(index: Int, grip: Grip, pointer: Int, at: Point) {
  if @is_dragging { return }
  game.choose(index)
  begin(grip, pointer, at)
}

pub fn grab_from_tray(animal: Animal, pointer: Int, at: Point) {
  if @is_dragging { return }
  game.take_from_tray(animal, at)
  begin(:sheet, pointer, at)
}

fn begin(grip: Grip, pointer: Int, from: Point) {
  start = game.chosen_trail else return
  @drag = Drag { pointer, grip, start, resting: game.resting_trail, from }
}

pub fn move(pointer: Int, to: Point) {
  held = @drag else return

  // The template may have been lifted, or another chosen, while the pointer was down.
  if held.pointer != pointer or game.resting_trail != held.resting { return }
  shift = to - held.from
  game.move_to(match held.grip {
    :sheet => changed(held.start, Change { shift })
    :bow => bowed(held.start, shift)
    :ring(ring) => {
      place = ring_handle(held.start, ring) + shift
      pulled(held.start, ring, nearest(game.free_prints, place) else place)
    }
  })
}

pub fn release(pointer: Int) {
  if @drag?.pointer != pointer { return }
  @drag = none
  game.put_down()
}

pub fn cancel() {
  @drag = none
  game.put_back()
}
