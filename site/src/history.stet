// Every change to the templates or the chalk comes through here, to be saved as a step for Undo.
import extra/undo { History }
import ./address
import ./game
import ./hand
import ./progress
import ./rules/layout { Layout }
import ./rules/source { Source }
import ./rules/survey { survey }

var steps = History<Layout>.new()

pub live can_undo = @steps.can_undo()
pub live can_redo = @steps.can_redo()

// The slab and the layout that `steps` lead up to.
var after_steps: (Int, Layout)? = none

// Undo mustn't bring back another slab's templates, or erase what another tab has done on this one.
task forget_steps {
  run while @after_steps != (address.number, game.layout)

  hand.let_go()
  @steps.clear()
  @after_steps = (address.number, game.layout)
}

// A move that changes nothing is no step.
pub fn add_step(wanted: Layout) {
  next = wanted.tidied(game.puzzle.slab)
  if next == game.layout { return }
  @steps.record(game.layout)
  save(next)
}

pub fn undo() {
  var earlier = copy game.layout
  if @steps.undo(edit earlier) { return_to(earlier) }
}

pub fn redo() {
  var later = copy game.layout
  if @steps.redo(edit later) { return_to(later) }
}

// Unless the step only moved the template in hand, that may have another place in the list, or
// none.
fn return_to(next: Layout) {
  laid = next.trails
  is_move = laid.map(trail => trail.animal) == game.trails.map(trail => trail.animal)
    and game.without_held(laid) == game.without_held(game.trails)
  if not is_move {
    hand.hold(
      laid.find_where(trail => trail == game.resting_trail).map(index => Source.slab(index))
    )
  }

  save(next)
}

// The move that solves the slab lets go of its template, so that the animals set off at once.
fn save(next: Layout) {
  is_last_move = survey(next.trails, game.puzzle.slab).is_solved() and not game.is_solved
  progress.save(game.puzzle, next)
  @after_steps = (address.number, next)
  if is_last_move { hand.let_go() } else { hand.hold(game.held) }
}
