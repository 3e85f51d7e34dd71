// The column beside the slab: how far along it is, and how each template lies.
import icons { Icon }
import ../address
import ../asking
import ../double_presses { OnceButton }
import ../game
import ../hand
import ../hints
import ../moves
import ../rules/recipes { recipe }
import ../rules/survey { Fit }
import ../words
import ./chalk_box { ChalkBox }
import ./controls { Controls }
import ./findings { Findings }
import ./legend { Legend }

pub view Notebook() {
  live about = recipe(address.number)
  live total = game.puzzle.slab.prints.size
  live explained = game.surveyed.explained()

  <aside class="notebook" aria-label="Notebook">
    <hgroup>
      <p class="eyebrow">"Slab {address.number}"</p>
      <h2>{@about.title}</h2>
      <p>{@about.blurb}</p>
    </hgroup>
    <div class="tally">
      <p id="tally"><strong>"{@explained}"</strong>" of {@total} prints explained"</p>
      <progress aria-labelledby="tally" max={@total} value={@explained}></progress>
      if not game.is_parading { <WhoIsLeft/> }
    </div>
    if game.parade is some(solution) { <Findings solution={solution}/> } else { <Work/> }
  </aside>
}

// The line takes the focus when the button goes, so a screen reader reads it and keeps its place.
view WhoIsLeft() {
  <div id="who-is-left" role="status" tabindex="-1">
    if asking.to_find is some(animals) {
      {words.still_to_find(animals.size)}
    } else {
      <button class="small" on.click={asking.ask()}>"Who's left?"</button>
    }
  </div>
}

view Work() {
  live chalked = if hand.holds_chalk { some(game.layout.chalk.size) } else { none }

  <ChalkBox/>
  <p class="advice" role="status">
    if hints.clue is some(clue) {
      {words.clue(clue.trail)}
    } else {
      {words.advice(game.surveyed, game.chosen, @chalked)}
    }
  </p>
  <ul class="laid" aria-label="Templates on the slab" tabindex="-1">
    for index, fit in game.surveyed.fits key index { <Entry index={index} fit={fit}/> }
  </ul>
  if game.chosen_trail is some(trail) {
    <Controls trail={trail}/>
  } else if game.surveyed.fits.size <= 2 {
    <div class="primer">
      <p>"Give every print to exactly one trail, and the animals will walk again."</p>
      <Legend/>
    </div>
  }
}

view Entry(index: Int, fit: Fit) {
  live is_chosen = game.chosen == index
  live is_sound = fit.fits() and game.surveyed.shared(fit) == 0

  <li class={fit.trail.animal.name} class.sound={@is_sound}>
    <button
      class="plain"
      aria-pressed={@is_chosen}
      on.click={if @is_chosen { hand.let_go() } else { hand.choose(index) }}
    >
      <span class="mark">
        if @is_sound { <Icon name={icons.check}/> }
      </span>
      <strong>{fit.trail.animal.title}</strong>
      <small>{words.standing(fit, game.surveyed)}</small>
    </button>
    <OnceButton
      class="ghost icon small"
      aria-label="Lift template {index + 1}"
      data-tip="Lift it off"
      // After one click, this is the next row's.
      on.press={moves.lift(index)}
    >
      <Icon name={icons.x}/>
    </OnceButton>
  </li>
}
