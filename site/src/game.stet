// The slab that is being played, and the templates and chalk that lie on it.
import extra/undo { History }
import ./address
import ./progress
import ./rules/animals { Animal }
import ./rules/clues { displaced_by }
import ./rules/geometry { Point }
import ./rules/handling { turned_around }
import ./rules/layout { Layout }
import ./rules/puzzle { Puzzle }
import ./rules/settling { gap_between, settled }
import ./rules/solution { parade_of }
import ./rules/survey { fit, survey }
import ./rules/trail { Trail }

pub live puzzle = Puzzle(address.number)

live saved = progress.layout_on(address.number)
pub live layout = @saved.tidied(@puzzle.slab)
live trails = @saved.trails
pub var history = History<Layout>.new()

// Where the chosen template is while it's being moved. It doesn't count until it's put down.
var draft: Trail? = none

// `chosen` is the place in `trails` of the template that has handles. One that's being carried from
// the tray is only a draft, and has the place after the last.
var choice: Int? = none
live places = @trails.size + if @draft is none { 0 } else { 1 }
pub live chosen = if @choice is some(index) and index < @places { some(index) } else { none }

// The chalk and a template are never both in hand.
pub var holds_chalk = false

pub live surveyed = survey(replaced(@trails, @chosen, @draft), @puzzle.slab)
pub live resting_trail: Trail? = if @chosen is some(index) { @trails.get(index) } else { none }
pub live chosen_trail = @chosen.map(index => @surveyed.fits[index].trail)

// The places that the chosen template may settle on.
pub live free_places = survey(without(@trails, @chosen), @puzzle.slab).free_places(@puzzle.slab)

pub live parade = parade_of(@trails, @puzzle.slab, @chosen)
pub live is_parading = @parade is not none

pub live is_solved = survey(@trails, @puzzle.slab).is_solved()

task put_chalk_down {
  restart on address.number, @is_solved

  @holds_chalk = false
}

// The slab and the layout that the steps in `history` lead up to.
var after_steps: (Int, Layout)? = none

// Undo mustn't bring back another slab's templates, or erase what another tab has done on this one.
task forget_steps {
  run while @after_steps != (address.number, @layout)

  choose(none)
  @history.clear()
  @after_steps = (address.number, @layout)
}

fn replaced(laid: [Trail], index: Int?, moved: Trail?) -> List<Trail> {
  var shown: List<Trail> = laid
  if index is some(at) and moved is some(trail) {
    if at == shown.size { shown.push(trail) } else { shown[at] = trail }
  }

  shown
}

fn without(laid: [Trail], index: Int?) -> List<Trail> {
  var rest: List<Trail> = laid
  if index is some(at) and at != rest.size { _ = rest.remove(at) }
  rest
}

pub fn choose(index: Int?) {
  @draft = none
  @choice = index
  if index is not none { @holds_chalk = false }
}

// A solved slab has no print left to chalk.
pub fn hold_chalk(is_held: Bool) {
  if @is_solved { return }
  choose(none)
  @holds_chalk = is_held
}

pub fn toggle_chalk(print: Int) { take_step(@layout.toggled(print)) }
pub fn rub_out() { take_step(Layout { ..@layout, chalk: [] }) }

fn new_template(animal: Animal, middle: Point) -> Trail {
  Trail(animal, middle, 90.0, animal.usual_stride(), 0.0)
}

pub fn take_from_tray(animal: Animal, at: Point) {
  choose(@trails.size)
  move_to(new_template(animal, at))
}

// A new template is set aside from any that it would hide.
pub fn lay(animal: Animal, near: Point) {
  spots = [0.0, 90.0, -90.0, 180.0, -180.0].map(y => near + Point { y })
  spot = spots.first_where(spot => @trails.all(trail => trail.middle != spot)) else near
  choose(@trails.size)
  set_trails(@trails + [new_template(animal, spot)])
}

// Returns false, and changes nothing, if the animal can't be laid through the chalk.
pub fn lay_through_chalk(animal: Animal) -> Bool {
  take_step(@layout.laid_through_chalk(animal, @puzzle.slab) else return false)
  true
}

pub fn lay_answer(trail: Trail) {
  displaced = displaced_by(fit(trail, @puzzle.slab), @surveyed.fits, @chosen)
  choose(none)
  set_trails(replaced(@trails, displaced else @trails.size, trail))
}

pub fn lift(index: Int) {
  choose(none)
  set_trails(without(@trails, index))
}

pub fn lift_all() {
  choose(none)
  set_trails([])
}

pub fn move_to(trail: Trail) { @draft = trail }
pub fn put_back() { @draft = none }

pub fn put_down() {
  trail = @draft else return
  place(settled(trail, @puzzle.slab, @free_places) else trail)
}

// A small step only settles if it went toward the fit. Otherwise no step could ever leave one.
pub fn end_adjustment() {
  trail = @draft else return
  before = @resting_trail else return
  found = settled(trail, @puzzle.slab, @free_places) else trail
  place(if gap_between(trail, found) < gap_between(before, found) { found } else { trail })
}

pub fn turn_around() { place(turned_around(@chosen_trail else return)) }

fn place(trail: Trail) {
  laid = replaced(@trails, @chosen, trail)
  @draft = none
  set_trails(laid)
}

pub fn undo() {
  var earlier = copy @layout
  if @history.undo(edit earlier) { return_to(earlier) }
}

pub fn redo() {
  var later = copy @layout
  if @history.redo(edit later) { return_to(later) }
}

// Unless the step only moved the template in hand, that may have another place in the list, or
// none.
fn return_to(next: Layout) {
  laid = next.trails
  is_move = laid.map(trail => trail.animal) == @trails.map(trail => trail.animal)
    and without(laid, @chosen) == without(@trails, @chosen)
  if not is_move { choose(laid.find_where(trail => trail == @resting_trail)) }
  keep(next)
}

fn set_trails(laid: List<Trail>) { take_step(Layout { ..@layout, trails: laid }) }

fn take_step(wanted: Layout) {
  next = wanted.tidied(@puzzle.slab)
  if next == @layout { return }
  @history.record(@layout)
  keep(next)
}

// The move that solves the slab lets go of its template, so that the animals set off at once.
fn keep(next: Layout) {
  is_last_move = survey(next.trails, @puzzle.slab).is_solved() and not @is_solved
  progress.save(@puzzle, next)
  @after_steps = (address.number, next)
  choose(if is_last_move { none } else { @chosen })
}
