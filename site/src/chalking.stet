// What can be done with the chalk in hand.
import ./dragging
import ./game
import ./rules/geometry { Point }
import ./rules/picking { print_near }

pub fn take_or_put_down() {
  dragging.cancel()
  game.hold_chalk(not game.holds_chalk)
}

pub fn tap(at: Point) {
  game.toggle_chalk(print_near(at, game.puzzle.slab) else return)
}
