// The dialog in which a slab is chosen.
import icons { Icon }
import router
import ../address
import ../progress
import ../rules/geometry { scene_height, scene_width }
import ../rules/puzzle { Puzzle }
import ../rules/recipes { SlabNumber, last_slab, named_slabs, recipe }
import ../rules/survey { survey }
import ./panel { Panel }
import ./paths { coordinates, loop_through }

pub view Shelf(on.close) {
  fn go_downriver() {
    router.push("?slab={named_slabs + 1 + Random.below(last_slab - named_slabs)}")
    on.close()
  }

  <Panel class="shelf" aria-label="Slabs" heading="Choose a slab" on.close={on.close()}>
    <ul class="cards">
      for number in 1..=named_slabs { <li><Card number={number} on.open={on.close()}/></li> }
    </ul>
    <div class="heading">
      <p class="muted">
        "There are {last_slab - named_slabs} more. Send a slab's address to a friend, and they'll get the same one."
      </p>
      <button on.click={go_downriver()}><Icon name={icons.shuffle}/>"Somewhere downriver"</button>
    </div>
    if not progress.downriver.is_empty() { <Downriver on.open={on.close()}/> }
  </Panel>
}

// This comes last and scrolls by itself, so that its length never puts a button out of reach. A
// tally takes the making of its slab, so only the entries that are in sight are drawn.
view Downriver(on.open) {
  <h3 id="downriver">"Your slabs downriver"</h3>
  <ul class="entries" aria-labelledby="downriver">
    for number in progress.downriver row_height 48 {
      <li class="entry"><Entry number={number} on.open={on.open()}/></li>
    }
  </ul>
}

view Entry(number: SlabNumber, on.open) {
  <a
    href="?slab={number}"
    aria-current={if number == address.number { "page" }}
    on.click={on.open()}
  >
    <strong>"Slab {number}"</strong>
    if progress.was_solved(number) { <Solved/> } else { <Tally puzzle={Puzzle(number)}/> }
  </a>
}

view Card(number: SlabNumber, on.open) {
  live puzzle = Puzzle(number)
  live slab = @puzzle.slab

  <a
    href="?slab={number}"
    aria-current={if number == address.number { "page" }}
    on.click={on.open()}
  >
    <svg viewBox="0 0 {scene_width} {scene_height}" aria-hidden="true">
      <path class="rock" d={loop_through(@slab.rock.shore.corners)}/>
      <path class="dots" d={@slab.prints.map(print => "M {coordinates(print.at)} h 0").join(" ")}/>
      for i, pool in @slab.rock.pools key i { <path class="water" d={loop_through(pool.corners)}/> }
      for i, gap in @slab.rock.breaks key i { <path class="gap" d={loop_through(gap.corners)}/> }
    </svg>
    <strong>"{number}. {recipe(number).title}"</strong>
    if progress.was_solved(number) {
      <Solved/>
    } else if progress.is_begun(number) {
      <Tally puzzle={@puzzle}/>
    } else {
      <small>{@slab.prints.size.with_noun("print", "prints")}</small>
    }
  </a>
}

view Solved() {
  <small class="solved"><Icon name={icons.check}/>"Solved"</small>
}

view Tally(puzzle: Puzzle) {
  live explained = survey(progress.trails_on(puzzle.number), puzzle.slab).explained()

  <small>"{@explained} of {puzzle.slab.prints.size} prints explained"</small>
}
