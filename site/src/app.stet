import widgets/tooltips { Tooltips }
import ./game
import ./views/masthead { Masthead }
import ./views/notebook { Notebook }
import ./views/stage { Stage }
import ./views/tray { Tray }

view Page() {
  <div class="page" class.night={game.is_parading}>
    <Masthead/>
    <main>
      <Stage/>
      <Tray/>
      <Notebook/>
    </main>
    <Tooltips/>
  </div>
}
