// Where a template was taken from, which says what becomes of the laid ones when it's put down.
import ./trail { Trail }

// `index` is a place in the list of laid templates.
pub type Source = tray | slab(index: Int)

// The laid templates, once this one lies along `trail`. One from the tray goes last.
pub fn Source.placed(self, trail: Trail, laid: [Trail]) -> List<Trail> {
  var trails: List<Trail> = laid
  match self {
    :tray => trails.push(trail)
    :slab(index) => trails[index] = trail
  }

  trails
}

// The laid templates, without this one.
pub fn Source.lifted(self, laid: [Trail]) -> List<Trail> {
  var trails: List<Trail> = laid
  if self is :slab(index) { _ = trails.remove(index) }
  trails
}

// Its place in the list that `placed` gives. `Source.at` goes the other way.
pub fn Source.index_in(self, laid: [Trail]) -> Int {
  if self is :slab(index) { index } else { laid.size }
}

pub fn Source.at(index: Int, laid: [Trail]) -> Source {
  if index == laid.size { :tray } else { :slab(index) }
}
