// The moves that a player can make. Each works out a new layout, and gives it to the history.
import ./game
import ./hand
import ./history { add_step }
import ./rules/animals { Animal }
import ./rules/clues { displaced_by }
import ./rules/geometry { Point }
import ./rules/handling { new_template, turned_around }
import ./rules/layout { Layout }
import ./rules/settling { settled, settled_after_step }
import ./rules/source { Source }
import ./rules/survey { fit }
import ./rules/trail { Trail }

pub fn toggle_chalk(print: Int) { add_step(game.layout.toggled(print)) }
pub fn rub_out() { add_step(Layout { ..game.layout, chalk: [] }) }

// Returns false, and changes nothing, if the animal can't be laid through the chalk.
pub fn lay_through_chalk(animal: Animal) -> Bool {
  add_step(game.layout.laid_through_chalk(animal, game.puzzle.slab) else return false)
  true
}

// A new template is set aside from any that it would hide.
pub fn lay(animal: Animal, near: Point) {
  spots = [0.0, 90.0, -90.0, 180.0, -180.0].map(y => near + Point { y })
  spot = spots.first_where(spot => game.trails.all(trail => trail.middle != spot)) else near
  lay_and_hold(:tray, new_template(animal, spot))
}

pub fn lay_answer(trail: Trail) {
  displaced = displaced_by(fit(trail, game.puzzle.slab), game.surveyed.fits, game.chosen)
  source = displaced.map(index => Source.at(index, game.trails)) else :tray
  hand.let_go()
  add_step(Layout { ..game.layout, trails: source.placed(trail, game.trails) })
}

pub fn lift(index: Int) {
  hand.let_go()
  add_step(Layout { ..game.layout, trails: Source.at(index, game.trails).lifted(game.trails) })
}

pub fn lift_all() {
  hand.let_go()
  add_step(Layout { ..game.layout, trails: [] })
}

// Ends a drag.
pub fn put_down() {
  source = game.held else return
  trail = hand.draft else return
  lay_and_hold(source, settled(trail, game.puzzle.slab, game.free_places) else trail)
}

// Ends a change that was made by a key or a slider.
pub fn end_adjustment() {
  source = game.held else return
  trail = hand.draft else return
  before = game.resting_trail else return
  lay_and_hold(source, settled_after_step(before, trail, game.puzzle.slab, game.free_places))
}

pub fn turn_around() {
  source = game.held else return
  lay_and_hold(source, turned_around(game.chosen_trail else return))
}

fn lay_and_hold(source: Source, trail: Trail) {
  hand.choose(source.index_in(game.trails))
  add_step(Layout { ..game.layout, trails: source.placed(trail, game.trails) })
}
