import widgets/tooltips { Tooltips }
import ./game
import ./keys
import ./views/masthead { Masthead }
import ./views/notebook { Notebook }
import ./views/stage { Stage }
import ./views/tray { Tray }

view Page() {
  <div class="page" class.night={game.is_parading} on.keydown={keys.press(event)}>
    <Masthead/>
    <main>
      <Stage/>
      <Tray/>
      <Notebook/>
    </main>
    <Tooltips/>
  </div>
}
