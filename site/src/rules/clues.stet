// Picks a trail to give away. It comes from the animals that made the slab, but the player's own
// trails count, whatever they are.
import ./animals { Animal }
import ./geometry { Point }
import ./puzzle { Puzzle }
import ./survey { Fit, Survey, claims, fit }
import ./trail { Trail }

const prints_in_a_clue = 4

// `prints` are a few of the trail's free prints.
pub data Clue { trail: Trail, prints: List<Point> }

// This is none once the trail has no free print.
pub fn clue_to(trail: Trail, puzzle: Puzzle, found: Survey) -> Clue? {
  require found.claimants.size == puzzle.slab.prints.size
  claim (result is none)
    == (every i, print in puzzle.slab.prints { not claims(trail, print) or not found.is_free(i) })
  claim if result is some(clue) { identical(clue.trail, trail) and 1 <= clue.prints.size <= 4 }
  claim if result is some(clue) {
    every mark in clue.prints {
      any i, print in puzzle.slab.prints {
        identical(print.at, mark) and claims(trail, print) and found.is_free(i)
      }
    }
  }

  var prints = List<Point>()
  for i, is_covered in fit(trail, puzzle.slab).covers {
    if is_covered and found.is_free(i) { prints.push(puzzle.slab.prints[i].at) }
  }

  if prints.is_empty() { return none }
  prints.sort_by(print => print.distance_to(trail.middle))
  prints.truncate(prints_in_a_clue)
  Clue { trail, prints }
}

// Someone who is struggling with one animal's template is helped with that animal, if it was here.
pub fn next_clue(puzzle: Puzzle, found: Survey, in_hand: Animal?) -> Clue? {
  require found.claimants.size == puzzle.slab.prints.size

  // Nobody is left without help while a print is free, and a hint is never a wrong trail.
  claim (result is none) == (every i in 0..puzzle.slab.prints.size { not found.is_free(i) })
  claim if result is some(clue) {
    any trail in puzzle.answer { identical(trail, clue.trail) }
  }

  clues = puzzle.answer.filter_map(trail => clue_to(trail, puzzle, found))
  clues.first_where(clue => clue.trail.animal == in_hand) else try clues.first()
}

// Which of the templates on the slab gives way when a hint's trail is laid, if any does.
pub fn displaced_by(hinted: Fit, laid: [Fit], in_hand: Int?) -> Int? {
  require in_hand is not some(index) or 0 <= index < laid.size

  spec is_found = any template in laid { mostly_follows(template, hinted) }

  // A hint never takes a template that explains another trail, or a loose one of another animal.
  claim if result is some(at) {
    0 <= at < laid.size and (mostly_follows(laid[at], hinted) or is_spare_for(laid[at], hinted))
  }

  // It isn't laid on top of the player's own find, and otherwise it uses the template in hand.
  claim if is_found { result is some(at) and mostly_follows(laid[at], hinted) }
  claim if not is_found and in_hand is some(held) {
    not is_spare_for(laid[held], hinted) or result == held
  }

  if laid.find_where(template => mostly_follows(template, hinted)) is some(at) { return at }
  if in_hand is some(held) and is_spare_for(laid[held], hinted) { return held }
  laid.find_where(template => is_spare_for(template, hinted))
}

fn is_spare_for(template: Fit, hinted: Fit) -> Bool {
  template.trail.animal == hinted.trail.animal and not template.fits()
}

// A template can fit and still leave a print over, if that foot has come down in the water.
fn mostly_follows(template: Fit, hinted: Fit) -> Bool {
  var in_common = 0
  for i, is_covered in template.covers {
    if is_covered and hinted.covers[i] { in_common += 1 }
  }

  template.fits() and 2 * in_common > template.claimed()
}
