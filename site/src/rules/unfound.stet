// Who is still to be found. It's the slab's own trails that are counted, but any of the player's
// can find one, whatever its animal.
import ./animals { Animal }
import ./clues { clue_to }
import ./puzzle { Puzzle }
import ./slab { Slab }
import ./survey { Survey, claims, explains, fit, is_free, makers_of, survey }
import ./trail { Trail }

// Gives the animal of each trail that a hint could still be about.
pub fn unfound(puzzle: Puzzle, found: Survey) -> List<Animal> {
  require found.claimants.size == puzzle.slab.prints.size

  puzzle.answer
    .filter(trail => clue_to(trail, puzzle, found) is not none)
    .map(trail => trail.animal)
}

// The number on an animal's card.
pub fn share_of(animal: Animal, to_find: [Animal]) -> Int {
  to_find.count(other => other == animal)
}

pub proof fn cards_add_up(to_find: [Animal]) {
  claim Animal.all.sum(animal => share_of(animal, to_find)) == to_find.size

  if to_find.size > 0 { cards_add_up(to_find[..to_find.size - 1]) }
}

spec fn is_found(trail: Trail, laid: [Trail], slab: Slab) -> Bool {
  every print in slab.prints { not claims(trail, print) or not is_free(print, laid, slab) }
}

// A trail is still to find while any of its prints is free.
pub proof fn unfound_is_true(puzzle: Puzzle, laid: [Trail]) {
  claim unfound(puzzle, survey(laid, puzzle.slab))
    == puzzle.answer
      .filter(trail => not is_found(trail, laid, puzzle.slab))
      .map(trail => trail.animal)

  spec found = survey(laid, puzzle.slab)
  prove every i, print in puzzle.slab.prints {
    found.makers(i) == makers_of(print, laid, puzzle.slab)
  }

  prove every trail in puzzle.answer {
    (clue_to(trail, puzzle, found) is none) == is_found(trail, laid, puzzle.slab)
  }
}

// Nobody is told that every trail is found while a print is free, or is sent looking for more on
// a slab that they've solved, even if their answer isn't the slab's own.
pub proof fn nobody_is_misled(puzzle: Puzzle, laid: [Trail]) {
  spec to_find = unfound(puzzle, survey(laid, puzzle.slab))
  claim to_find.is_empty()
    == (every print in puzzle.slab.prints { not is_free(print, laid, puzzle.slab) })
  claim if explains(laid, puzzle.slab) { to_find.is_empty() }

  unfound_is_true(puzzle, laid)
}

// A loose template changes no number. Nor does one that claims no free print.
pub proof fn spare_finds_nothing(puzzle: Puzzle, laid: [Trail], spare: Trail, with_spare: [Trail]) {
  require identical(with_spare, laid + [spare])
  require fit(spare, puzzle.slab).is_loose() or is_found(spare, laid, puzzle.slab)
  claim unfound(puzzle, survey(with_spare, puzzle.slab))
    == unfound(puzzle, survey(laid, puzzle.slab))

  // Both lists go only by which prints are free, and the spare doesn't change that.
  unfound_is_true(puzzle, laid)
  unfound_is_true(puzzle, with_spare)
  prove every print in puzzle.slab.prints {
    is_free(print, with_spare, puzzle.slab) == is_free(print, laid, puzzle.slab)
  }

  prove every trail in puzzle.answer {
    is_found(trail, with_spare, puzzle.slab) == is_found(trail, laid, puzzle.slab)
  }
}
