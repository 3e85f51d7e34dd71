// What has been done on each slab. Other files can't write these fields, and nobody tells this one
// that a slab is solved, since it judges the trails for itself.
import json { Json, RawJson }
import ./puzzle { Puzzle }
import ./recipes { SlabNumber, last_slab, named_slabs }
import ./survey { explains, survey }
import ./trail { Trail }

// `was_solved` stays true if the templates are taken off again.
data Work { trails: List<Trail> = [], was_solved: Bool = false }

pub type Progress { slabs: Map<Int, Work> = Map(), pub readonly latest: SlabNumber = 1 }
  // Nothing ever takes a solved slab's mark away.
  claim every method {
    every number: SlabNumber {
      if old @was_solved(number) { @was_solved(number) }
    }
  }

pub Progress is Json

pub fn Progress.new() -> Progress {
  claim every number: SlabNumber { not result.was_solved(number) }

  Progress {}
}

// These have the layout of a save, with its parts still unread.
data RawProgress is Json { slabs: List<RawJson> = [], latest: RawJson? = none }
data RawWork is Json { trails: List<RawJson> = [], was_solved: Bool = false }

// Every slab is kept in one text, so a part that can't be read is left out, and the rest is kept.
pub fn Progress.read(saved: Str) -> Progress? {
  json.try_decode<Progress>(saved) else try salvage(saved)
}

fn salvage(saved: Str) -> Progress? {
  raw = try json.try_decode<RawProgress>(saved)
  var slabs = Map<Int, Work>()
  for entry in raw.slabs {
    (number, work) = json.try_decode<(Int, RawWork)>(entry.text()) else continue
    trails = work.trails.filter_map(trail => json.try_decode<Trail>(trail.text()))
    slabs[number] = Work { trails, was_solved: work.was_solved }
  }

  Progress { slabs, latest: json.try_decode<SlabNumber>(raw.latest?.text() else "") else 1 }
}

pub fn Progress.trails_on(self, number: SlabNumber) -> List<Trail> {
  @slabs.get(number)?.trails else []
}

pub fn Progress.was_solved(self, number: SlabNumber) -> Bool {
  @slabs.get(number)?.was_solved else false
}

pub fn Progress.is_begun(self, number: SlabNumber) -> Bool {
  claim result == (@trails_on(number).size > 0 and not @was_solved(number))

  not @trails_on(number).is_empty() and not @was_solved(number)
}

// The slabs that the shelf lists under its cards.
pub fn Progress.downriver(self) -> List<SlabNumber> {
  claim every number in result {
    9 <= number <= 999 and (@is_begun(number) or @was_solved(number))
  }

  claim every i in 1..result.size { result[i - 1] < result[i] }

  // No work is out of reach: a slab that has templates or a mark has a card, or else it's listed.
  claim every number: SlabNumber {
    if @trails_on(number).size > 0 or @was_solved(number) {
      number <= named_slabs or result.has(number)
    }
  }

  var listed = List<SlabNumber>()
  for number in named_slabs + 1..=last_slab {
    if @is_begun(number) or @was_solved(number) { listed.push(number) }
  }

  listed
}

// `seen` has the trails that the player was looking at. A tab that has slept through another's work
// is looking at old ones.
pub fn Progress.record(edit self, puzzle: Puzzle, seen: [Trail], trails: [Trail]) {
  spec has_seen_all = (old @trails_on(puzzle.number))[..] == seen

  // Nobody writes over work that they haven't seen.
  claim if not has_seen_all { identical(self, old self) }
  claim if has_seen_all {
    identical(@trails_on(puzzle.number)[..], trails) and @latest == puzzle.number
  }

  claim @was_solved(puzzle.number)
    == (old @was_solved(puzzle.number) or (has_seen_all and explains(trails, puzzle.slab)))

  // Work on one slab never costs the work on another, or marks another as solved.
  claim every other: SlabNumber {
    if other != puzzle.number {
      identical(@trails_on(other), old @trails_on(other))
        and @was_solved(other) == old @was_solved(other)
    }
  }

  if @trails_on(puzzle.number)[..] != seen { return }
  was_solved = @was_solved(puzzle.number) or survey(trails, puzzle.slab).is_solved()
  @slabs[puzzle.number] = Work { trails, was_solved }
  @latest = puzzle.number
}
