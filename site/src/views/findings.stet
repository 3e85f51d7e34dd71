// Who crossed, according to the player's own trails.
import icons { Icon }
import ../address
import ../double_presses { OnceButton }
import ../hand
import ../rules/recipes { last_slab }
import ../rules/solution { Solution }
import ../rules/trail { Trail }
import ../words
import ./parade

pub view Findings(solution: Solution) {
  <div class="findings">
    <h3 role="alert">
      "{solution.crossings.size.with_noun("animal", "animals")} crossed the riverbed"
    </h3>
    <ul>
      for i, fit in solution.crossings key i {
        <li class={fit.trail.animal.name}>
          <strong>{fit.trail.animal.title}</strong>
          <Journey trail={fit.trail}/>
        </li>
      }
    </ul>
    <div class="buttons">
      <OnceButton class="small" on.press={parade.toggle_pause()}>
        if parade.is_paused {
          <Icon name={icons.play}/>"Walk on"
        } else {
          <Icon name={icons.pause}/>"Pause"
        }
      </OnceButton>
      <button class="small" on.click={hand.choose(0)}>
        <Icon name={icons.layers}/>"Show templates"
      </button>
      <a class="button primary" href="?slab={address.number % last_slab + 1}">
        "Next slab"<Icon name={icons.arrow_right}/>
      </a>
    </div>
  </div>
}

view Journey(trail: Trail) {
  <small>
    "{trail.animal.moved} {words.compass(trail.heading)} at about "
    <span class="measure">{words.pace(trail)}</span>
    ", with a stride of "
    <span class="measure">{words.meters(trail.stride)}</span>
    "."
  </small>
}
