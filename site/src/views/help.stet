// The dialog that says how to play.
import widgets/shortcuts
import ../keys
import ./legend { Legend }
import ./panel { Panel }

pub view Help(on.close) {
  <Panel class="help" aria-label="How to play" heading="How to play" on.close={on.close()}>
    <p>
      "Each animal crossed from water to water, in its own rhythm. Lay templates until every print belongs to exactly one trail. Any set of trails that explains the slab will do."
    </p>
    <ol>
      <li>
        <strong>"Slide"</strong>
        " a template by its film, until one of its rings is on a print. L is a left foot, and R a right."
      </li>
      <li>
        <strong>"Pull"</strong>
        " the other ring to turn it and change its stride, as far as that animal could step."
      </li>
      <li>
        <strong>"Bend"</strong>" it by the diamond. When it's nearly right, it settles into place."
      </li>
    </ol>
    <p>
      <strong>"Or use chalk."</strong>
      " Press Chalk, and tap four or more prints that you think belong together. A second tap rubs one clean. Then pick an animal's card, and its template is laid through them, if it can be. Chalk is only a note, and goes from a print once a trail explains it."
    </p>
    <p>"With chalk in hand, the arrow keys go from print to print, and Space chalks one."</p>
    <p>
      <strong>"Stuck?"</strong>
      " Press \"Who's left?\" in the notebook. It says how many trails are still to find, and each card shows how many of them are its animal's. A card with none left turns gray."
    </p>
    <Legend/>
    <details>
      <summary>"Keys"</summary>
      <shortcuts.Sheet class="keys" commands={keys.commands}/>
    </details>
  </Panel>
}
