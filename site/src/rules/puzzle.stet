// Makes a slab by walking animals over the rock. A slab's number is its seed, so everyone gets the
// same one.
import random { Rng }
import ./animals { Animal, foot_size }
import ./geometry { Point, scene_middle, toward }
import ./recipes { Recipe, SlabNumber, recipe }
import ./slab { Print, Slab, Wear }
import ./survey { explains, reach, survey }
import ./terrain { make_rock, spread }
import ./trail { Foot, Trail }

// Each animal leaves at least this many prints that can be seen.
const fewest_prints_per_trail = 7

// No foot falls this near a waterline or a break, so a trail that's a little off still agrees about
// which feet are hidden.
const edge_margin = 8.0

// Real feet don't land exactly in rhythm.
const stumble = 2.5

pub type Puzzle {
  pub readonly number: SlabNumber,
  pub readonly slab: Slab,
  pub readonly answer: List<Trail>,
}
  // Every slab that is shown can be solved.
  claim explains(@answer, @slab)

pub fn Puzzle.new(number: SlabNumber) -> Puzzle {
  claim result.number == number

  var rng = random.new(number)
  wanted = recipe(number)
  for _ in 0..500 {
    (slab, answer) = propose(edit rng, wanted) else continue
    if survey(answer, slab).is_solved() { return Puzzle { number, slab, answer } }
  }

  panic("the animals of slab {number} found no room")
}

// This is none if the first animals leave no room for the rest.
fn propose(edit rng: Rng, wanted: Recipe) -> (Slab, List<Trail>)? {
  var slab = Slab { rock: make_rock(edit rng, wanted.pools, wanted.breaks), prints: [] }
  var answer = List<Trail>()
  courses = fan_of_courses(edit rng, wanted.animals.size)
  for i, animal in wanted.animals {
    trail = try find_room(edit rng, animal, courses[i], wanted.bend, slab)
    for foot in trail.feet() {
      if slab.rock.is_bare(foot.at) { slab.prints.push(tread(edit rng, animal, foot, wanted.wear)) }
    }

    answer.push(trail)
  }

  (slab, answer)
}

// Left to chance, most trails would take the short way over, where it's easiest to find room. So
// each gets its own share of the bearings around east or west.
fn fan_of_courses(edit rng: Rng, count: Size) -> List<F64> {
  var courses = List<F64>()
  for i in 0..count {
    along = if rng.chance(0.5) { 90.0 } else { 270.0 }
    courses.push(along + 120.0 * ((F64(i) + 0.5) / F64(count) - 0.5))
  }

  rng.shuffle(edit courses)
  courses
}

fn find_room(edit rng: Rng, animal: Animal, course: F64, bend: F64, slab: Slab) -> Trail? {
  for _ in 0..600 {
    trail = Trail(
      animal,
      scene_middle + Point { x: spread(edit rng, 220.0), y: spread(edit rng, 170.0) },
      course + spread(edit rng, 12.0),
      animal.usual_stride() + spread(edit rng, (animal.longest - animal.shortest) * 0.42),
      spread(edit rng, bend),
    )
    if has_room(trail, slab) { return trail }
  }

  none
}

fn has_room(trail: Trail, slab: Slab) -> Bool {
  feet = trail.feet()
  not feet.any(foot => slab.prints.any(print => crowds(trail.animal, foot, print)))
    and not feet.any(foot => slab.rock.has_edge_near(foot.at, edge_margin))
    and feet.count(foot => slab.rock.is_bare(foot.at)) >= fewest_prints_per_trail
}

// Prints may touch, but each can be seen, and no foot can reach two of them.
fn crowds(animal: Animal, foot: Foot, print: Print) -> Bool {
  sizes = foot_size(animal, foot.footfall.limb) + foot_size(print.animal, print.limb)
  foot.at.distance_to(print.at) <= max(2.0 * reach + stumble, 0.85 * sizes)
}

fn tread(edit rng: Rng, animal: Animal, foot: Foot, wear: F64) -> Print {
  Print {
    at: foot.at + toward(rng.float() * 360.0) * (rng.float() * stumble),
    heading: foot.heading + spread(edit rng, 7.0),
    animal,
    side: foot.footfall.side,
    limb: foot.footfall.limb,
    wear: weather(edit rng, wear),
  }
}

// A print gets two chances to be worn down.
fn weather(edit rng: Rng, wear: F64) -> Wear {
  if not rng.chance(wear) { :clear } else if not rng.chance(wear) { :worn } else { :hollow }
}
