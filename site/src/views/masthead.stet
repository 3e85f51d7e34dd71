// The title, and the buttons that concern the whole slab.
import icons { Icon }
import ../double_presses { OnceButton }
import ../game
import ../hints
import ../history
import ../moves
import ../progress
import ./help { Help }
import ./shelf { Shelf }

pub view Masthead() {
  var shows_shelf = false
  var shows_help = false

  fn open_shelf() {
    progress.catch_up()
    @shows_shelf = true
  }

  <header class="masthead">
    <h1>"Who Crossed the Riverbed"</h1>
    <button
      class="ghost icon"
      aria-label="Undo"
      data-tip="Undo"
      disabled={not history.can_undo}
      on.click={history.undo()}
    >
      <Icon name={icons.undo_2}/>
    </button>
    <button
      class="ghost icon"
      aria-label="Redo"
      data-tip="Redo"
      disabled={not history.can_redo}
      on.click={history.redo()}
    >
      <Icon name={icons.redo_2}/>
    </button>
    <button
      class="ghost icon"
      aria-label="Lift all templates"
      data-tip="Lift all templates"
      disabled={game.surveyed.fits.is_empty()}
      on.click={moves.lift_all()}
    >
      <Icon name={icons.eraser}/>
    </button>
    // A double click would go on to "Lay it for me". The class brings masthead.css to the button.
    <OnceButton class="hint" disabled={not hints.can_help} on.press={hints.help()}>
      <Icon name={icons.lightbulb}/>
      <span class="word">
        if hints.clue is none { "Hint" } else { "Lay it for me" }
      </span>
    </OnceButton>
    <button on.click={open_shelf()}>
      <Icon name={icons.map}/><span class="word">"Slabs"</span>
    </button>
    <button
      class="ghost icon"
      aria-label="How to play"
      data-tip="How to play"
      on.click={@shows_help = true}
    >
      <Icon name={icons.circle_question_mark}/>
    </button>
  </header>
  if @shows_help { <Help on.close={@shows_help = false}/> }
  if @shows_shelf { <Shelf on.close={@shows_shelf = false}/> }
}
