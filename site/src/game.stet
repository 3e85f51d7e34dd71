// How the game stands: the slab, what lies on it, and what that comes to. It all follows from the
// address, the save and the hand. moves.stet changes it.
import ./address
import ./hand
import ./progress
import ./rules/layout { Layout }
import ./rules/puzzle { Puzzle }
import ./rules/solution { parade_of }
import ./rules/source { Source }
import ./rules/survey { survey }
import ./rules/trail { Trail }

pub live puzzle = Puzzle(address.number)

live saved = progress.layout_on(address.number)
pub live layout = @saved.tidied(@puzzle.slab)
pub live trails = @saved.trails

// The template in hand. It's none if that has been lifted, or put back in the tray.
pub live held: Source? = match hand.source {
  some(:slab(index)) if index < @trails.size => hand.source
  some(:tray) if hand.draft is not none => hand.source
  else => none
}

pub live surveyed = survey(shown_trails(), @puzzle.slab)

// `chosen` is the place in `surveyed` of the template in hand. `resting_trail` is where it lay
// before it was moved, which is none for one from the tray.
pub live chosen = @held.map(source => source.index_in(@trails))
pub live chosen_trail = @chosen.map(index => @surveyed.fits[index].trail)
pub live resting_trail: Trail? = if @held is some(:slab(index)) { @trails[index] } else { none }

// The places that the template in hand may settle on.
pub live free_places = survey(without_held(@trails), @puzzle.slab).free_places(@puzzle.slab)

pub live parade = parade_of(@trails, @puzzle.slab, @chosen)
pub live is_parading = @parade is not none

pub live is_solved = survey(@trails, @puzzle.slab).is_solved()

// `laid` is this layout's templates, or those of another that has as many.
pub fn without_held(laid: [Trail]) -> List<Trail> { @held?.lifted(laid) else laid }

// The templates as they're drawn, with the one in hand wherever it has been moved to.
fn shown_trails() -> List<Trail> {
  if @held is some(source) and hand.draft is some(draft) { return source.placed(draft, @trails) }
  @trails
}
