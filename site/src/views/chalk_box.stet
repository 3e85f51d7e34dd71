// The chalk's buttons, its count, and any refusal to lay a template through it.
import icons { Icon }
import ../chalking
import ../game
import ../hand
import ../moves
import ../words

pub view ChalkBox() {
  live count = game.layout.chalk.size

  <div class="chalk-box">
    <button
      class="small"
      class.primary={hand.holds_chalk}
      aria-pressed={hand.holds_chalk}
      disabled={game.is_solved}
      on.click={chalking.take_or_put_down()}
    >
      <Icon name={icons.pencil_line}/>"Chalk"
    </button>
    <p id="chalked" role="status">"{@count.with_noun("print", "prints")} chalked"</p>
    <button class="ghost small" disabled={@count == 0} on.click={moves.rub_out()}>"Rub out"</button>
    if chalking.refused is some(animal) {
      <p class="refusal" role="alert">{words.refusal(animal, @count)}</p>
    }
  </div>
}
