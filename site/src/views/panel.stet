// The frame of each of the page's dialogs, with its heading and its close button.
import icons { Icon }
import widgets/dialog { Dialog }
import ../double_presses

pub view Panel(heading: Str, on.close, children: view(), ...dialog) {
  <Dialog ... on.close={on.close()} on.click={double_presses.note(event)}>
    <div class="heading">
      <h2>{heading}</h2>
      <button class="ghost icon" aria-label="Close" on.click={on.close()}>
        <Icon name={icons.x}/>
      </button>
    </div>
    children()
  </Dialog>
}
