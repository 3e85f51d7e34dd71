// The slab that is being played, and the templates that lie on it.
import ./rules/animals { Animal }
import ./rules/geometry { Point }
import ./rules/handling { turned_around }
import ./rules/puzzle { Puzzle }
import ./rules/recipes { SlabNumber }
import ./rules/settling { gap_between, settled }
import ./rules/survey { survey }
import ./rules/trail { Trail }

pub var number: SlabNumber = 1
pub live puzzle = Puzzle(@number)

var trails: List<Trail> = []

// The place in `trails` of the template that has handles.
pub var chosen: Int? = none

// Where the chosen template is while it's being moved. It doesn't count until it's put down.
var draft: Trail? = none

pub live surveyed = survey(with_draft(@trails, @chosen, @draft), @puzzle.slab)
pub live is_solved = @draft is none and @surveyed.is_solved()

// The animals walk whenever the slab is solved and no template is in hand.
pub live is_parading = @is_solved and @chosen is none
pub live animals_found = @surveyed.fits.filter(fit => fit.fits())

pub live resting_trail = @chosen.map(index => @trails[index])
pub live chosen_trail = @chosen.map(index => @surveyed.fits[index].trail)

// The prints that the chosen template may settle on.
pub live free_prints = survey(without(@trails, @chosen), @puzzle.slab).unexplained(@puzzle.slab)

fn with_draft(laid: [Trail], index: Int?, moved: Trail?) -> List<Trail> {
  var shown: List<Trail> = laid
  if index is some(at) and moved is some(trail) { shown[at] = trail }
  shown
}

fn without(laid: [Trail], index: Int?) -> List<Trail> {
  var rest: List<Trail> = laid
  if index is some(at) { _ = rest.remove(at) }
  rest
}

pub fn choose(index: Int?) {
  @draft = none
  @chosen = index
}

// A new template is set aside from any that it would hide.
pub fn lay(animal: Animal, near: Point) {
  spots = [0.0, 90.0, -90.0, 180.0, -180.0].map(y => near + Point { y })
  spot = spots.first_where(spot => @trails.all(trail => trail.middle != spot)) else near
  @trails.push(Trail(animal, spot, 90.0, animal.usual_stride(), 0.0))
  choose(@trails.size - 1)
}

pub fn lift(index: Int) {
  choose(none)
  _ = @trails.remove(index)
}

pub fn move_to(trail: Trail) { @draft = trail }

pub fn put_down() {
  trail = @draft else return
  place(settled(trail, @puzzle.slab, @free_prints) else trail)
}

// A small step only settles if it went toward the fit. Otherwise no step could ever leave one.
pub fn end_adjustment() {
  trail = @draft else return
  before = @resting_trail else return
  found = settled(trail, @puzzle.slab, @free_prints) else trail
  place(if gap_between(trail, found) < gap_between(before, found) { found } else { trail })
}

pub fn turn_around() { place(turned_around(@chosen_trail else return)) }

fn place(trail: Trail) {
  was_solved = survey(@trails, @puzzle.slab).is_solved()
  @trails = with_draft(@trails, @chosen, trail)
  @draft = none
  if @is_solved and not was_solved { choose(none) }
}

pub fn put_back() { @draft = none }
