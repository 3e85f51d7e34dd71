// Threads an animal's trail through the chalked prints. The search only proposes trails, and the
// survey decides. It goes by the prints' places and toes, and knows nothing of the slab's answer.
import ./animals { Animal }
import ./geometry { Point }
import ./pinning { Pin, Pinned }
import ./settling { follows_toes }
import ./slab { Print, Slab }
import ./survey { claims, reach, sits_on }
import ./trail { Trail }

// Two prints say nothing of a trail's bend, so the search begins from each of these.
const first_bends = [0.0, 4.0, -4.0, 8.0, -8.0]

// A chalked print is tried with each foot that's this near it, while the bend is still a guess.
const leeway = 90.0

// A guess is given up once a foot is this far from its print.
const hopeless_gap = 1.5 * reach

// This is none if no trail is found that claims them all.
pub fn threaded(animal: Animal, chalked: [Print], slab: Slab) -> Trail? {
  require chalked.size >= 2
  claim if result is some(trail) {
    trail.animal == animal and (every print in chalked { claims(trail, print) })
  }

  guesses = through(animal, chalked.map(print => print.at)).sorted_by(guess => guess.strain())
  trails = guesses
    .map(guess => guess.tightened().trail())
    .filter(trail => trail.animal == animal and claims_all(trail, chalked))
  trails.first_where(trail => follows_toes(trail, slab)) else try trails.first()
}

fn claims_all(trail: Trail, prints: [Print]) -> Bool {
  feet = trail.feet()
  prints.all(print => feet.any(foot => sits_on(foot, print)))
}

// Finds each way of giving every place a foot of its own. The two that are furthest apart come
// first, and then those that are furthest from both, so that each says as much as it can.
fn through(animal: Animal, places: [Point]) -> List<Pinned> {
  (first, last) = places
      .flat_map(one => places.map(other => (one, other)))
      .max_by(((one, other)) => one.distance_to(other))
    else panic("nothing is chalked")
  rest = places
    .filter(place => place != first and place != last)
    .sorted_by(place => -min(place.distance_to(first), place.distance_to(last)))

  var guesses = between(animal, first, last)
  for place in rest {
    guesses = distinct(guesses.flat_map(guess => also_through(guess, place)))
  }

  guesses
}

// Any two feet could have made these, some whole number of strides apart and in either order.
fn between(animal: Animal, first: Point, last: Point) -> List<Pinned> {
  span = first.distance_to(last)
  most = (span / animal.shortest * 1.3).to_int_clamped(0, 100) + 1
  var guesses = List<Pinned>()
  for one in animal.rhythm() {
    for other in animal.rhythm() {
      for cycle in -most..=most {
        if cycle == 0 and one == other { continue }
        pins = [
          Pin { cycle: 0, footfall: one, print: first },
          Pin { cycle, footfall: other, print: last },
        ]
        guesses.append(
          first_bends.map(bend => spanning(animal, bend, pins[0], pins[1])).filter(is_hopeful)
        )
      }
    }
  }

  guesses
}

// Stretches a trail of this bend until two feet are as far apart as their prints, if it can be.
fn spanning(animal: Animal, bend: F64, one: Pin, other: Pin) -> Pinned {
  var shape = Trail(animal, Point {}, 0.0, animal.usual_stride(), bend)
  for _ in 0..3 {
    apart =
      shape.foot(one.cycle, one.footfall).at.distance_to(shape.foot(other.cycle, other.footfall).at)
    shape =
      Trail(animal, Point {}, 0.0, shape.stride * one.print.distance_to(other.print) / apart, bend)
  }

  Pinned(animal, shape.stride, bend, [one, other])
}

fn is_hopeful(guess: Pinned) -> Bool { guess.widest_gap() <= hopeless_gap }

fn also_through(guess: Pinned, print: Point) -> List<Pinned> {
  end = guess.pins[1].cycle
  var guesses = List<Pinned>()
  for footfall in guess.shape.animal.rhythm() {
    for cycle in min(0, end) - 1..=max(0, end) + 1 {
      if guess.foot_at(cycle, footfall).distance_to(print) <= leeway {
        guesses.push(guess.with_pin(Pin { cycle, footfall, print }))
      }
    }
  }

  guesses.filter(is_hopeful)
}

// Guesses that began with different bends can come to the same pins. The closest of those is kept.
fn distinct(guesses: [Pinned]) -> List<Pinned> {
  var kept = List<Pinned>()
  for guess in guesses.sorted_by(guess => guess.strain()) {
    if not kept.any(other => other.pins == guess.pins) { kept.push(guess) }
  }

  kept
}
