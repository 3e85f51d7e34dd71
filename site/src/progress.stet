// What the browser keeps between visits.
import json { Json }
import storage
import ./rules/recipes { SlabNumber }
import ./rules/trail { Trail }

// `was_solved` stays true if the templates are taken off again.
data Work { trails: List<Trail> = [], was_solved: Bool = false }
data Progress { slabs: Map<Int, Work> = Map(), latest: SlabNumber = 1 }
Progress is Json

// This counts the saves that other tabs have made.
pub var outside_changes = 0

live saved = storage.slot("riverbed", Progress {}, on.outside_change: @outside_changes += 1)

pub live latest = @saved.value.latest

pub fn trails_on(number: SlabNumber) -> List<Trail> {
  @saved.value.slabs.get(number)?.trails else []
}

pub fn was_solved(number: SlabNumber) -> Bool {
  @saved.value.slabs.get(number)?.was_solved else false
}

pub fn save(number: SlabNumber, trails: [Trail], is_solved: Bool) {
  @saved.change(progress => {
    edit work = progress.slabs.get_or_insert(number, Work {})
    work.trails = trails
    work.was_solved = work.was_solved or is_solved
    progress.latest = number
  })
}
