import ./game
import ./views/scenery { Scenery }

view Page() {
  <main class="dark">
    <h1>"Who Crossed the Riverbed"</h1>
    <Scenery slab={game.puzzle.slab} seed={game.number}/>
  </main>
}
