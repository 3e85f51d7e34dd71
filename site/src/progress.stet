// What the browser keeps between visits.
import storage
import ./rules/layout { Layout }
import ./rules/logbook { Progress }
import ./rules/puzzle { Puzzle }
import ./rules/recipes { SlabNumber }
import ./rules/trail { Trail }

live saved = storage.slot("riverbed", Progress(), from_text: Progress.read)

pub live latest = @saved.value.latest
pub live downriver = @saved.value.downriver()

pub fn trails_on(number: SlabNumber) -> List<Trail> { @saved.value.trails_on(number) }
pub fn layout_on(number: SlabNumber) -> Layout { @saved.value.layout_on(number) }
pub fn was_solved(number: SlabNumber) -> Bool { @saved.value.was_solved(number) }
pub fn is_begun(number: SlabNumber) -> Bool { @saved.value.is_begun(number) }

// A tab that has been frozen hasn't heard of what the others saved meanwhile.
pub fn catch_up() { @saved.read_again() }

pub fn save(puzzle: Puzzle, layout: Layout) {
  seen = layout_on(puzzle.number)
  @saved.change(progress => progress.record(puzzle, seen, layout))
}
