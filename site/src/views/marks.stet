// Circles round the prints that a hint is about and those that two templates claim, and the chalk's
// cursor.
import ../chalking
import ../game
import ../hints
import ./paths { placement }

const cursor_corners = "M-30-16V-30H-16M16-30H30V-16M30 16V30H16M-16 30H-30V16"

pub view Marks() {
  <g class="marks">
    for i, place in (hints.clue?.prints else []) key i {
      <circle class="clue" r="25" transform={placement(place, 0.0)}/>
    }
    for i, print in game.puzzle.slab.prints key i {
      if game.surveyed.claimants[i] > 1 {
        <circle class="contested" cx={print.at.x} cy={print.at.y} r="21"/>
      }
    }
    if chalking.cursor is some(place) {
      <path class="cursor" d={cursor_corners} transform={placement(place, 0.0)}/>
    }
  </g>
}
