// Who is still to be found. It's the slab's own trails that are counted, but any of the player's
// can find one, whatever its animal.
import ./animals { Animal }
import ./clues { clue_to }
import ./puzzle { Puzzle }
import ./survey { Survey, claims, explains, fit, makers_of, survey }
import ./trail { Trail }

// Gives the animal of each trail that has a print with no maker.
pub fn unfound(puzzle: Puzzle, found: Survey) -> List<Animal> {
  require found.claimants.size == puzzle.slab.prints.size

  spec left = puzzle.answer.filter(trail => {
    any i, print in puzzle.slab.prints { claims(trail, print) and found.makers(i) == 0 }
  })

  claim result == left.map(trail => trail.animal)

  puzzle.answer
    .filter(trail => clue_to(trail, puzzle, found) is not none)
    .map(trail => trail.animal)
}

// The number on an animal's card.
pub fn share_of(animal: Animal, left: [Animal]) -> Int { left.count(other => other == animal) }

pub proof fn cards_add_up(left: [Animal]) {
  claim Animal.all.sum(animal => share_of(animal, left)) == left.size

  if left.size > 0 { cards_add_up(left[..left.size - 1]) }
}

// Nobody is told that every trail is found while a print has no maker, or is sent looking for more
// on a slab that they've solved, even if their answer isn't the slab's own.
pub proof fn nobody_is_misled(puzzle: Puzzle, trails: [Trail]) {
  spec left = unfound(puzzle, survey(trails, puzzle.slab))
  claim left.is_empty()
    == (every print in puzzle.slab.prints { makers_of(print, trails, puzzle.slab) > 0 })
  claim if explains(trails, puzzle.slab) { left.is_empty() }
}

// A template that lacks a print changes no number. Nor does one whose prints all had a maker.
pub proof fn spare_finds_nothing(puzzle: Puzzle, trails: [Trail], spare: Trail) {
  require fit(spare, puzzle.slab).missing() > 0
    or (every print in puzzle.slab.prints {
      not claims(spare, print) or makers_of(print, trails, puzzle.slab) > 0
    })

  claim unfound(puzzle, survey(trails + [spare], puzzle.slab))
    == unfound(puzzle, survey(trails, puzzle.slab))
}
