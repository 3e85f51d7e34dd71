import widgets/tooltips { Tooltips }
import ./double_presses
import ./game
import ./keys
import ./progress
import ./views/masthead { Masthead }
import ./views/notebook { Notebook }
import ./views/stage { Stage }
import ./views/tray { Tray }

// No handler, including one that's added later, saves except through the logbook's rules.
claim never uses Storage.set except [progress.save]

view Page() {
  <div
    class="page"
    role="presentation"
    class.night={game.is_parading}
    on.keydown={keys.press(event)}
    on.click={double_presses.note(event)}
  >
    <Masthead/>
    <main>
      <Stage/>
      <Tray/>
      <Notebook/>
    </main>
    <Tooltips/>
  </div>
}
