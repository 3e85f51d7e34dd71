// What the three looks of a template's foot mean.
import ../rules/survey { Landing }
import ./soles { sole }

table meaning(landing: Landing) -> Str {
  :on_print => "A solid foot is on a print."
  :missing  => "An empty foot is on bare rock, where a print is missing."
  :hidden   => "A dotted foot is in water or on broken rock, and needs no print."
}

pub view Legend() {
  <ul class="legend">
    for landing in Landing.all {
      <li>
        <svg viewBox="-15 -15 30 30" aria-hidden="true">
          <path class={landing.name} d={sole(:allosaur, :hind)}/>
        </svg>
        {meaning(landing)}
      </li>
    }
  </ul>
}
