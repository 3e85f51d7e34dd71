// "Who's left?" is a gentler help than a hint. It says whose trails are still to find, and not
// where.
import ./address
import ./game
import ./rules/animals { Animal }
import ./rules/unfound { unfound }

var has_asked = false

// The animal of each trail that's still to find. It's none until that has been asked, and while the
// animals walk.
pub live to_find: List<Animal>? = if @has_asked and not game.is_parading {
  unfound(game.puzzle, game.surveyed)
} else {
  none
}

task leave_answer_with_its_slab {
  restart on address.number

  @has_asked = false
}

pub fn ask() { @has_asked = true }
