// What can be done with the chalk in hand.
import ./address
import ./dragging
import ./game
import ./hand
import ./moves
import ./rules/animals { Animal }
import ./rules/geometry { Point }
import ./rules/layout { enough_chalk }
import ./rules/picking { nearest_print, print_near, print_toward }
import ./views/frame

task put_chalk_down {
  restart on address.number, game.is_solved

  hand.put_chalk_down()
}

// The print that the keys are on. It's none until they're used.
pub var cursor: Point? = none

task hide_cursor {
  run while not hand.holds_chalk

  @cursor = none
}

task follow_cursor {
  restart on @cursor

  if @cursor is some(place) { frame.bring_into_view(place) }
}

pub live can_lay = hand.holds_chalk and game.layout.chalk.size >= enough_chalk

// The animal that couldn't be laid through the chalk as it is now.
pub var refused: Animal? = none

task forget_refusal {
  restart on game.layout, hand.holds_chalk

  @refused = none
}

pub fn lay(animal: Animal) {
  @refused = if moves.lay_through_chalk(animal) { none } else { animal }
}

pub fn take_or_put_down() {
  dragging.cancel()
  if hand.holds_chalk { return hand.put_chalk_down() }

  // A solved slab has no print left to chalk.
  if game.is_solved { return }
  hand.take_chalk()
  focus_slab()
}

pub fn tap(at: Point) {
  moves.toggle_chalk(print_near(at, game.puzzle.slab) else return)
}

pub fn move_cursor(bearing: F64) {
  from = @cursor else return show_cursor()
  put_cursor_on(print_toward(bearing, from, game.puzzle.slab))
}

pub fn tap_at_cursor() { tap(@cursor else return show_cursor()) }

fn show_cursor() {
  put_cursor_on(nearest_print(frame.middle_of_view(), game.puzzle.slab))
}

fn put_cursor_on(found: Int?) {
  if found is some(print) { @cursor = game.puzzle.slab.prints[print].at }
  focus_slab()
}

// With the focus there, the arrows and Space are the chalk's.
fn focus_slab() { Window.focus("templates") }
