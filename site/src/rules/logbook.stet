// What has been done on each slab. Other files can't write these fields, and nobody tells this one
// that a slab is solved, since it judges the trails for itself.
import json { Json, RawJson }
import ./layout { Layout }
import ./puzzle { Puzzle }
import ./recipes { SlabNumber, last_slab, named_slabs }
import ./survey { explains, is_free, survey }
import ./trail { Trail }

// `was_solved` stays true if the templates are taken off again. With `print_count`, the shelf can
// tell chalk that's on no print without making the slab.
data Work {
  trails: List<Trail> = [],
  was_solved: Bool = false,
  chalk: List<Int> = [],
  print_count: Int = 0,
}

pub type Progress { slabs: Map<Int, Work> = Map(), pub readonly latest: SlabNumber = 1 }
  // Nothing ever takes a solved slab's mark away.
  claim every method {
    every number: SlabNumber {
      if old @was_solved(number) { @was_solved(number) }
    }
  }

pub Progress is Json

pub fn Progress.new() -> Progress {
  claim every number: SlabNumber { not result.was_solved(number) }

  Progress {}
}

// These have the layout of a save, with its parts still unread.
data RawProgress is Json { slabs: List<RawJson> = [], latest: RawJson? = none }

data RawWork is Json {
  trails: List<RawJson> = [],
  was_solved: Bool = false,
  chalk: RawJson? = none,
  print_count: RawJson? = none,
}

// Every slab is kept in one text, so a part that can't be read is left out, and the rest is kept.
pub fn Progress.read(saved: Str) -> Progress? {
  json.try_decode<Progress>(saved) else try salvage(saved)
}

fn salvage(saved: Str) -> Progress? {
  raw = try json.try_decode<RawProgress>(saved)
  var slabs = Map<Int, Work>()
  for entry in raw.slabs {
    (number, work) = json.try_decode<(Int, RawWork)>(entry.text()) else continue
    trails = work.trails.filter_map(trail => json.try_decode<Trail>(trail.text()))
    marks = json.try_decode<List<RawJson>>(work.chalk?.text() else "") else []
    slabs[number] = Work {
      trails,
      was_solved: work.was_solved,
      chalk: marks.filter_map(mark => json.try_decode<Int>(mark.text())),
      print_count: json.try_decode<Int>(work.print_count?.text() else "") else 0,
    }
  }

  Progress { slabs, latest: json.try_decode<SlabNumber>(raw.latest?.text() else "") else 1 }
}

pub fn Progress.trails_on(self, number: SlabNumber) -> List<Trail> {
  @slabs.get(number)?.trails else []
}

fn Progress.chalk_on(self, number: SlabNumber) -> List<Int> {
  work = @slabs.get(number) else return []
  work.chalk.filter(print => 0 <= print < work.print_count)
}

pub fn Progress.layout_on(self, number: SlabNumber) -> Layout {
  Layout { trails: @trails_on(number), chalk: @chalk_on(number) }
}

pub fn Progress.was_solved(self, number: SlabNumber) -> Bool {
  @slabs.get(number)?.was_solved else false
}

pub fn Progress.is_begun(self, number: SlabNumber) -> Bool {
  claim result
    == ((@trails_on(number).size > 0 or @chalk_on(number).size > 0) and not @was_solved(number))

  not @layout_on(number).is_empty() and not @was_solved(number)
}

// The slabs that the shelf lists under its cards.
pub fn Progress.downriver(self) -> List<SlabNumber> {
  claim every number in result {
    9 <= number <= 999 and (@is_begun(number) or @was_solved(number))
  }

  claim every i in 1..result.size { result[i - 1] < result[i] }

  // No work is out of reach: a slab that has templates, chalk or a mark has a card, or else it's
  // listed.
  claim every number: SlabNumber {
    if @trails_on(number).size > 0 or @chalk_on(number).size > 0 or @was_solved(number) {
      number <= named_slabs or result.has(number)
    }
  }

  var listed = List<SlabNumber>()
  for number in named_slabs + 1..=last_slab {
    if @is_begun(number) or @was_solved(number) { listed.push(number) }
  }

  listed
}

// `seen` is what the player was looking at. A tab that has slept through another's work is looking
// at an old layout.
pub fn Progress.record(edit self, puzzle: Puzzle, seen: Layout, layout: Layout) {
  spec has_seen_all = old @layout_on(puzzle.number) == seen

  // Nobody writes over work that they haven't seen.
  claim if not has_seen_all { identical(self, old self) }
  claim if has_seen_all {
    identical(@layout_on(puzzle.number), layout.tidied(puzzle.slab)) and @latest == puzzle.number
  }

  // Whatever it's given, it saves no chalk on a print that has a maker.
  claim if has_seen_all {
    every print in @chalk_on(puzzle.number) {
      is_free(puzzle.slab.prints[print], @trails_on(puzzle.number), puzzle.slab)
    }
  }

  claim @was_solved(puzzle.number)
    == (old @was_solved(puzzle.number) or (has_seen_all and explains(layout.trails, puzzle.slab)))

  // Work on one slab never costs the work on another, or marks another as solved.
  claim every other: SlabNumber {
    if other != puzzle.number {
      identical(@layout_on(other), old @layout_on(other))
        and @was_solved(other) == old @was_solved(other)
    }
  }

  if @layout_on(puzzle.number) != seen { return }
  Layout { trails, chalk } = layout.tidied(puzzle.slab)
  was_solved = @was_solved(puzzle.number) or survey(trails, puzzle.slab).is_solved()
  @slabs[puzzle.number] = Work { trails, was_solved, chalk, print_count: puzzle.slab.prints.size }
  @latest = puzzle.number
}
