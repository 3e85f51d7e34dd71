// What the browser keeps between visits.
import storage
import ./rules/logbook { Progress }
import ./rules/puzzle { Puzzle }
import ./rules/recipes { SlabNumber }
import ./rules/trail { Trail }

// This counts the saves that other tabs have made.
pub var outside_changes = 0

live saved = storage.slot(
  "riverbed",
  Progress(),
  from_text: Progress.read,
  on.outside_change: @outside_changes += 1,
)

pub live latest = @saved.value.latest

pub fn trails_on(number: SlabNumber) -> List<Trail> { @saved.value.trails_on(number) }
pub fn was_solved(number: SlabNumber) -> Bool { @saved.value.was_solved(number) }

pub fn save(puzzle: Puzzle, trails: [Trail]) {
  seen = trails_on(puzzle.number)
  @saved.change(progress => progress.record(puzzle, seen, trails))
}
