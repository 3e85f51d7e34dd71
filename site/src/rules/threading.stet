// Threads an animal's trail through the chalked prints. The search only proposes trails, and the
// survey decides. It goes by the prints' places and toes, and knows nothing of the slab's answer.
import ./animals { Animal, Footfall }
import ./geometry { Point }
import ./pinning { Pin, Pinned }
import ./plausibility { fits_free_prints, follows_toes }
import ./slab { Print, Rock, Slab }
import ./survey { claims, reach, sits_on }
import ./trail { Trail }

// Two prints say nothing of a trail's bend, so the search begins from each of these. At a stride
// limit, only those on one side of the true bend will do, and that one has to be within `leeway`.
const first_bends = [0.0, 2.0, -2.0, 4.0, -4.0, 6.0, -6.0, 8.0, -8.0]

// A chalked print is tried with each foot that's this near it, while the bend is still a guess.
const leeway = 90.0

// A guess is given up once a foot is this far from its print.
const hopeless_gap = 1.5 * reach

// A trail that bends is longer than the straight line between two of its prints. Right across the
// rock, at the sharpest bend, it's about 1.15 times as long. This leaves room to spare.
const longest_detour = 1.3

// The further a foot is from the pinned prints, the less sure its place is. Its print is looked for
// this much further out for each centimeter, which allows for a heading that's 8 degrees off.
const doubt_per_centimeter = 0.15

// A print counts for a lead if it's within this many centimeters of its foot, and against it if it
// isn't. So a lead gains nothing by straining for a stranger's print.
const break_even_gap = 6.0

// A foot on bare rock cancels this many well-placed prints. A wrong lead can come on a few
// strangers' prints by chance, but the right one lacks none.
const cost_of_lacking = 4.0

// A guess that's being followed away from the chalk. `lacking` counts its feet that found no print.
data Lead { guess: Pinned, lacking: Int = 0 }

// Only this many are followed from each guess, and none once it lacks more prints than that. A foot
// that seemed to lack one may be in the water by the end.
const most_leads = 5
const most_lacking = 2

// `free` has the places of the free prints. This is none if no trail is found that claims all of
// those that are chalked.
pub fn threaded(animal: Animal, chalked: [Print], slab: Slab, free: [Point]) -> Trail? {
  require chalked.size >= 2
  claim if result is some(trail) {
    trail.animal == animal and (every print in chalked { claims(trail, print) })
  }

  trails = through(animal, chalked.map(print => print.at))
    .flat_map(guess => followed(guess, slab.rock, free) + [Lead { guess }])
    .sorted_by(lead => -lead.merit())
    .map(lead => lead.guess.tightened().trail())
    .filter(trail => trail.animal == animal and claims_all(trail, chalked))

  // Of those that tie, this takes the first.
  trails.min_by(trail => (not fits_free_prints(trail, slab, free), not follows_toes(trail, slab)))
}

pub fn count_claimed(trail: Trail, prints: [Print]) -> Int {
  claim result == prints.count(print => claims(trail, print))

  feet = trail.feet()
  prints.count(print => feet.any(foot => sits_on(foot, print)))
}

fn claims_all(trail: Trail, prints: [Print]) -> Bool { count_claimed(trail, prints) == prints.size }

// Finds each way of giving every place a foot of its own. The two that are furthest apart come
// first, and then those that are furthest from both, so that each says as much as it can.
fn through(animal: Animal, places: [Point]) -> List<Pinned> {
  (first, last) = places
      .flat_map(one => places.map(other => (one, other)))
      .max_by(((one, other)) => one.distance_to(other))
    else panic("nothing is chalked")
  rest = places
    .filter(place => place != first and place != last)
    .sorted_by(place => -min(place.distance_to(first), place.distance_to(last)))

  var guesses = between(animal, first, last)
  for place in rest {
    guesses = distinct(guesses.flat_map(guess => also_through(guess, place)))
  }

  guesses
}

// Any two feet could have made these, some whole number of strides apart and in either order.
fn between(animal: Animal, first: Point, last: Point) -> List<Pinned> {
  span = first.distance_to(last)
  most = (span / animal.shortest * longest_detour).to_int_clamped(0, 100) + 1
  var guesses = List<Pinned>()
  for one in animal.rhythm() {
    for other in animal.rhythm() {
      for cycle in -most..=most {
        if cycle == 0 and one == other { continue }
        pins = [
          Pin { cycle: 0, footfall: one, print: first },
          Pin { cycle, footfall: other, print: last },
        ]
        guesses.append(
          first_bends.map(bend => spanning(animal, bend, pins[0], pins[1])).filter(is_hopeful)
        )
      }
    }
  }

  guesses
}

// Stretches a trail of this bend until two feet are as far apart as their prints, if it can be.
fn spanning(animal: Animal, bend: F64, one: Pin, other: Pin) -> Pinned {
  var shape = Trail(animal, Point {}, 0.0, animal.usual_stride(), bend)
  for _ in 0..3 {
    apart =
      shape.foot(one.cycle, one.footfall).at.distance_to(shape.foot(other.cycle, other.footfall).at)
    shape =
      Trail(animal, Point {}, 0.0, shape.stride * one.print.distance_to(other.print) / apart, bend)
  }

  Pinned(animal, shape.stride, bend, [one, other])
}

fn is_hopeful(guess: Pinned) -> Bool { guess.widest_gap() <= hopeless_gap }

fn also_through(guess: Pinned, print: Point) -> List<Pinned> {
  end = guess.pins[1].cycle
  var guesses = List<Pinned>()
  for footfall in guess.shape.animal.rhythm() {
    for cycle in min(0, end) - 1..=max(0, end) + 1 {
      if guess.foot_at(cycle, footfall).distance_to(print) <= leeway {
        guesses.push(guess.with_pin(Pin { cycle, footfall, print }))
      }
    }
  }

  guesses.filter(is_hopeful)
}

// Guesses that began with different bends can come to the same pins. The closest of those is kept.
fn distinct(guesses: [Pinned]) -> List<Pinned> {
  var kept = List<Pinned>()
  for guess in guesses.sorted_by(guess => guess.strain()) {
    if not kept.any(other => other.pins == guess.pins) { kept.push(guess) }
  }

  kept
}

// Four prints can leave a trail's far ends a long way out. So this goes outward a foot at a time,
// and each print that it finds says where to look for the next.
fn followed(guess: Pinned, rock: Rock, free: [Point]) -> List<Lead> {
  feet = guess.cycles()
    .flat_map(cycle => guess.shape.animal.rhythm().map(footfall => (cycle, footfall)))
    .filter(
      ((cycle, footfall)) => not guess.pins.any(
        pin => (pin.cycle, pin.footfall) == (cycle, footfall)
      )
    )
    .sorted_by(((cycle, footfall)) => distance_from_pins(guess, guess.foot_at(cycle, footfall)))

  var leads: List<Lead> = [Lead { guess }]
  for (cycle, footfall) in feet {
    leads = leads.flat_map(lead => lead.stepped(cycle, footfall, rock, free))
    leads.sort_by(lead => -lead.merit())
    leads.truncate(most_leads)
  }

  leads
}

fn distance_from_pins(guess: Pinned, place: Point) -> F64 {
  guess.pins.map(pin => pin.print.distance_to(place)).min() else panic("nothing is pinned")
}

// The foot may have made any free print near it, or none.
fn Lead.stepped(self, cycle: Int, footfall: Footfall, rock: Rock, free: [Point]) -> List<Lead> {
  foot = @guess.foot_at(cycle, footfall)
  if not foot.is_in_scene() { return [self] }
  doubt = 2.0 * reach + doubt_per_centimeter * distance_from_pins(@guess, foot)
  var leads = free
    .filter(
      print => print.distance_to(foot) <= doubt and not @guess.pins.any(pin => pin.print == print)
    )
    .map(print => Lead {
      guess: @guess.with_pin(Pin { cycle, footfall, print }),
      lacking: @lacking,
    })
    .filter(lead => is_hopeful(lead.guess))
  lacking = @lacking + if rock.is_bare(foot) { 1 } else { 0 }
  if lacking <= most_lacking { leads.push(Lead { guess: @guess, lacking }) }
  leads
}

fn Lead.merit(self) -> F64 {
  misfit = @guess.strain() / (break_even_gap * break_even_gap)
  F64(@guess.pins.size) - misfit - cost_of_lacking * F64(@lacking)
}
