// A hint comes in two steps. It marks a few prints of one trail, and then it lays that trail.
import ./address
import ./game
import ./moves
import ./rules/clues { clue_to, next_clue }
import ./rules/trail { Trail }

var hinted: Trail? = none

pub live clue = if @hinted is some(trail) {
  clue_to(trail, game.puzzle, game.surveyed)
} else {
  none
}

pub live can_help = next_clue(game.puzzle, game.surveyed, none) is not none

// A hint that has been followed doesn't come back when its template is moved again.
task forget_followed_hint {
  run while @hinted is not none and @clue is none

  @hinted = none
}

task leave_hint_with_its_slab {
  restart on address.number

  @hinted = none
}

pub fn help() {
  if @clue is some(clue) { return moves.lay_answer(clue.trail) }
  @hinted = next_clue(game.puzzle, game.surveyed, game.chosen_trail?.animal)?.trail
}
