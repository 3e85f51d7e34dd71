import widgets/tooltips { Tooltips }
import ./game
import ./views/notebook { Notebook }
import ./views/stage { Stage }
import ./views/tray { Tray }

view Page() {
  <div class="page" class.night={game.is_parading}>
    <header class="masthead"><h1>"Who Crossed the Riverbed"</h1></header>
    <main>
      <Stage/>
      <Tray/>
      <Notebook/>
    </main>
    <Tooltips/>
  </div>
}
