// The slab that is being played, and the templates and chalk that lie on it.
import extra/undo { History }
import ./address
import ./hand
import ./progress
import ./rules/animals { Animal }
import ./rules/clues { displaced_by }
import ./rules/geometry { Point }
import ./rules/handling { turned_around }
import ./rules/layout { Layout }
import ./rules/puzzle { Puzzle }
import ./rules/settling { gap_between, settled }
import ./rules/solution { parade_of }
import ./rules/source { Source }
import ./rules/survey { fit, survey }
import ./rules/trail { Trail }

pub live puzzle = Puzzle(address.number)

live saved = progress.layout_on(address.number)
pub live layout = @saved.tidied(@puzzle.slab)
live trails = @saved.trails
pub var history = History<Layout>.new()

// The template in hand. It's none if that has been lifted, or put back in the tray.
pub live held: Source? = match hand.source {
  some(:slab(index)) if index < @trails.size => hand.source
  some(:tray) if hand.draft is not none => hand.source
  else => none
}

// The templates as they're drawn, with the one in hand wherever it has been moved to.
live shown: List<Trail> = if @held is some(source) and hand.draft is some(draft) {
  source.placed(draft, @trails)
} else {
  @trails
}

pub live surveyed = survey(@shown, @puzzle.slab)

// `chosen` is the place in `surveyed` of the template in hand. `resting_trail` is where it lay
// before it was moved, which is none for one from the tray.
pub live chosen = @held.map(source => source.index_in(@trails))
pub live chosen_trail = @chosen.map(index => @surveyed.fits[index].trail)
pub live resting_trail: Trail? = if @held is some(:slab(index)) { @trails[index] } else { none }

// The places that the template in hand may settle on.
pub live free_places = survey(without_held(@trails), @puzzle.slab).free_places(@puzzle.slab)

pub live parade = parade_of(@trails, @puzzle.slab, @chosen)
pub live is_parading = @parade is not none

pub live is_solved = survey(@trails, @puzzle.slab).is_solved()

// The slab and the layout that the steps in `history` lead up to.
var after_steps: (Int, Layout)? = none

// Undo mustn't bring back another slab's templates, or erase what another tab has done on this one.
task forget_steps {
  run while @after_steps != (address.number, @layout)

  hand.let_go()
  @history.clear()
  @after_steps = (address.number, @layout)
}

pub fn without_held(laid: [Trail]) -> List<Trail> { @held?.lifted(laid) else laid }

pub fn toggle_chalk(print: Int) { take_step(@layout.toggled(print)) }
pub fn rub_out() { take_step(Layout { ..@layout, chalk: [] }) }

fn new_template(animal: Animal, middle: Point) -> Trail {
  Trail(animal, middle, 90.0, animal.usual_stride(), 0.0)
}

pub fn take_from_tray(animal: Animal, at: Point) {
  hand.hold(Source.tray)
  hand.move_to(new_template(animal, at))
}

// A new template is set aside from any that it would hide.
pub fn lay(animal: Animal, near: Point) {
  spots = [0.0, 90.0, -90.0, 180.0, -180.0].map(y => near + Point { y })
  spot = spots.first_where(spot => @trails.all(trail => trail.middle != spot)) else near
  place(:tray, new_template(animal, spot))
}

// Returns false, and changes nothing, if the animal can't be laid through the chalk.
pub fn lay_through_chalk(animal: Animal) -> Bool {
  take_step(@layout.laid_through_chalk(animal, @puzzle.slab) else return false)
  true
}

pub fn lay_answer(trail: Trail) {
  displaced = displaced_by(fit(trail, @puzzle.slab), @surveyed.fits, @chosen)
  source = displaced.map(index => Source.at(index, @trails)) else :tray
  hand.let_go()
  set_trails(source.placed(trail, @trails))
}

pub fn lift(index: Int) {
  hand.let_go()
  set_trails(Source.at(index, @trails).lifted(@trails))
}

pub fn lift_all() {
  hand.let_go()
  set_trails([])
}

pub fn put_down() {
  trail = hand.draft else return
  place(@held else return, settled(trail, @puzzle.slab, @free_places) else trail)
}

// A small step only settles if it went toward the fit. Otherwise no step could ever leave one.
pub fn end_adjustment() {
  trail = hand.draft else return
  before = @resting_trail else return
  found = settled(trail, @puzzle.slab, @free_places) else trail
  place(
    @held else return,
    if gap_between(trail, found) < gap_between(before, found) { found } else { trail },
  )
}

pub fn turn_around() {
  place(@held else return, turned_around(@chosen_trail else return))
}

// Puts a template along a trail, and keeps it in hand.
fn place(source: Source, trail: Trail) {
  hand.choose(source.index_in(@trails))
  set_trails(source.placed(trail, @trails))
}

pub fn undo() {
  var earlier = copy @layout
  if @history.undo(edit earlier) { return_to(earlier) }
}

pub fn redo() {
  var later = copy @layout
  if @history.redo(edit later) { return_to(later) }
}

// Unless the step only moved the template in hand, that may have another place in the list, or
// none.
fn return_to(next: Layout) {
  laid = next.trails
  is_move = laid.map(trail => trail.animal) == @trails.map(trail => trail.animal)
    and without_held(laid) == without_held(@trails)
  if not is_move {
    hand.hold(laid.find_where(trail => trail == @resting_trail).map(index => Source.slab(index)))
  }

  keep(next)
}

fn set_trails(laid: List<Trail>) { take_step(Layout { ..@layout, trails: laid }) }

fn take_step(wanted: Layout) {
  next = wanted.tidied(@puzzle.slab)
  if next == @layout { return }
  @history.record(@layout)
  keep(next)
}

// The move that solves the slab lets go of its template, so that the animals set off at once.
fn keep(next: Layout) {
  is_last_move = survey(next.trails, @puzzle.slab).is_solved() and not @is_solved
  progress.save(@puzzle, next)
  @after_steps = (address.number, next)
  if is_last_move { hand.let_go() } else { hand.hold(@held) }
}
