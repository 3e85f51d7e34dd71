// The keyboard can do all that the pointer can.
import widgets/shortcuts { Command, Listener }
import ./chalking
import ./dragging
import ./game
import ./hand
import ./hints
import ./history
import ./moves
import ./rules/geometry { toward }
import ./rules/handling { Change, changed }
import ./viewpoint { bearing_of }

pub type Action =
  | slide(direction: F64)
  | adjust(Change)
  | turn_around
  | next
  | lift
  | let_go
  | undo
  | redo
  | hint
  | chalk
  | chalk_print

pub const commands: List<Command<Action>> = [
  Command { id: :slide(270.0), label: "Slide left", keys: "left" },
  Command { id: :slide(90.0), label: "Slide right", keys: "right" },
  Command { id: :slide(0.0), label: "Slide up", keys: "up" },
  Command { id: :slide(180.0), label: "Slide down", keys: "down" },
  Command { id: :adjust(Change { turn: -1.5 }), label: "Turn left", keys: "q" },
  Command { id: :adjust(Change { turn: 1.5 }), label: "Turn right", keys: "e" },
  Command { id: :adjust(Change { stretch: 2.0 }), label: "Longer stride", keys: "w" },
  Command { id: :adjust(Change { stretch: -2.0 }), label: "Shorter stride", keys: "s" },
  Command { id: :adjust(Change { bend: -0.5 }), label: "Bend left", keys: "a" },
  Command { id: :adjust(Change { bend: 0.5 }), label: "Bend right", keys: "d" },
  Command { id: :turn_around, label: "Turn around", keys: "t" },
  Command { id: :next, label: "Next template", keys: "n" },
  Command { id: :lift, label: "Lift it off", keys: "x" },
  Command { id: :let_go, label: "Let go", keys: "escape" },
  Command { id: :hint, label: "Hint", keys: "h" },
  Command { id: :chalk, label: "Chalk", keys: "c" },
  Command { id: :chalk_print, label: "Chalk a print", keys: "space" },
  Command { id: :undo, label: "Undo", keys: "mod+z" },
  Command { id: :redo, label: "Redo", keys: "mod+shift+z" },
]

// People will try these, but the help needn't list them.
const synonyms: List<Command<Action>> = [
  Command { id: :lift, label: "Lift it off", keys: "delete" },
  Command { id: :lift, label: "Lift it off", keys: "backspace" },
  Command { id: :redo, label: "Redo", keys: "mod+y" },
  Command { id: :chalk_print, label: "Chalk a print", keys: "enter" },
]

const slide_step = 6.0

var listener = Listener()

pub fn press(event: KeyEvent) { answer(event, applies) }

// Space and Enter chalk only while the slab has the focus, since they also press the cards.
pub fn press_on_slab(event: KeyEvent) {
  answer(event, action => action == :chalk_print and hand.holds_chalk)
}

fn answer(event: KeyEvent, is_wanted: fn(Action) -> Bool) {
  wanted = (commands + synonyms).filter(command => is_wanted(command.id))
  action = @listener.press(event, wanted) else return

  // A hint that was repeated would give the whole slab away, and the chalk would flicker.
  if not (event.repeat and action is :hint | :chalk | :chalk_print) { run(action) }
}

// With nothing in hand, the arrows are left to scroll the page.
fn applies(action: Action) -> Bool {
  if dragging.is_dragging { return action == :let_go }
  match action {
    :next | :undo | :redo | :hint | :chalk => true
    :slide(_) | :let_go => game.chosen is not none or hand.holds_chalk
    :adjust(_) | :turn_around | :lift => game.chosen is not none
    :chalk_print => false
  }
}

fn run(action: Action) {
  match action {
    :slide(direction) if hand.holds_chalk => chalking.move_cursor(bearing_of(direction))
    :slide(direction) => adjust(Change { shift: toward(bearing_of(direction)) * slide_step })
    :adjust(change) => adjust(change)
    :turn_around => moves.turn_around()
    :next => choose_next()
    :lift => moves.lift(game.chosen else return)
    :let_go if hand.holds_chalk => hand.put_chalk_down()
    :let_go => if dragging.is_dragging { dragging.cancel() } else { hand.let_go() }
    :undo => history.undo()
    :redo => history.redo()
    :hint => hints.help()
    :chalk => chalking.take_or_put_down()
    :chalk_print => chalking.tap_at_cursor()
  }
}

fn adjust(change: Change) {
  hand.move_to(changed(game.chosen_trail else return, change))
  moves.end_adjustment()
}

fn choose_next() {
  count = game.surveyed.fits.size
  if count > 0 { hand.choose(((game.chosen else -1) + 1) % count) }
}
