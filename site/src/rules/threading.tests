import random { Rng }
import ./geometry { toward }
import ./helpers { box, hollow, point, small_slab }
import ./puzzle { Puzzle }
import ./survey { fit, survey }

// One time in three, a number is at one of its limits.
fn often_extreme(edit rng: Rng, low: F64, high: F64) -> F64 {
  (low + (high - low) * (rng.float() * 1.5 - 0.25)).clamp(low, high)
}

fn any_trail(edit rng: Rng) -> Trail {
  animal = Animal.all[rng.below(6)]
  Trail(
    animal,
    point(rng.float() * 1200.0, rng.float() * 800.0),
    rng.float() * 360.0,
    often_extreme(edit rng, animal.shortest, animal.longest),
    often_extreme(edit rng, -8.0, 8.0),
  )
}

// Half of the time these are neighbors, or all but one are, since those say least about a trail.
fn some_of<T: Copy>(edit rng: Rng, count: Int, all: [T]) -> List<T> {
  var rest: List<T> = all, picked = List<T>()
  neighbors = [0, 0, count - 1, count][rng.below(4)]
  from = rng.below(all.size - neighbors + 1)
  for _ in 0..neighbors { picked.push(rest.remove(from)) }
  while picked.size < count { picked.push(rest.remove(rng.below(rest.size))) }
  picked
}

test "no animal is refused whose feet could come within 6 centimeters of every chalked print" {
  set_time_limit(300s)
  rock = Puzzle(1).slab.rock
  var rng = random.new(1), tries = 0
  while tries < 1500 {
    trail = any_trail(edit rng)
    feet = trail.feet().filter(foot => rock.shore.surrounds(foot.at))
    if feet.size < 4 { continue }
    tries += 1

    // The feet are all as far off as they may be: any way at all, or one against all the others.
    count = if rng.chance(0.6) { 4 } else { rng.between(4, feet.size) }
    (way, is_lopsided) = (rng.float() * 360.0, rng.chance(0.5))
    var chalked = List<Print>()
    for i, foot in some_of(edit rng, count, feet) {
      off = if not is_lopsided { rng.float() * 360.0 } else if i == 0 { way + 180.0 } else { way }
      at = foot.at + toward(off) * 6.0
      chalked.push(hollow(at.x, at.y))
    }

    found = threaded(trail.animal, chalked, Slab { rock, prints: chalked }, [])
    expect (trail, found is none) == (trail, false)
  }
}

test "a long trail is found at its longest stride and a sharp bend" {
  chalked = [
    (640.6, 439.0), (1108.7, 303.5), (764.7, 510.5), (867.9, 419.0), (914.1, 399.1), (817.0, 504.1),
    (101.7, 323.4), (1073.4, 333.7), (566.7, 516.8), (450.6, 420.0), (67.6, 188.3), (242.9, 327.4),
    (205.7, 313.5), (687.6, 437.4), (265.6, 435.7), (415.1, 402.5), (508.8, 512.9), (321.5, 459.3),
    (1001.1, 455.3), (1050.5, 421.9),
  ].map(((x, y)) => hollow(x, y))
  expect threaded(:sauropod, chalked, Slab { ..small_slab(), prints: chalked }, []) is not none
}

test "a print that least squares would leave out of reach is brought within it" {
  trail = Trail(:hopper, point(600.0, 400.0), 90.0, 90.0, 0.0)
  var chalked = trail.feet()
    .filter(foot => 90.0 < foot.at.x < 1110.0)
    .map(foot => hollow(foot.at.x + 6.0, foot.at.y))
  chalked[10].at.x -= 12.0
  expect threaded(:hopper, chalked, Slab { ..small_slab(), prints: chalked }, []) is not none
}

test "no trail is threaded past its animal's stride limits" {
  (stride, is_laid) = each((135.0, false), (150.0, true), (210.0, true), (225.0, false))
  chalked = List.filled_by(10, i => hollow(100.0 + F64(i) * stride / 2.0, [389.0, 411.0][i % 2]))
  expect (threaded(:allosaur, chalked, Slab { ..small_slab(), prints: chalked }, []) is not none)
    == is_laid
}

test "a threaded trail follows the toes" {
  heading = each(90.0, 270.0)
  prints = small_slab().prints.map(print => Print { ..print, heading, wear: :worn })
  found = threaded(:allosaur, prints[..4], Slab { ..small_slab(), prints }, [])
  expect found?.heading.is_near(heading, 0.1) == true
}

fn prints_of(trail: Trail, slab: Slab) -> List<Print> {
  slab.prints.filter(print => claims_all(trail, [print]))
}

fn places_of(prints: [Print]) -> List<Point> { prints.map(print => print.at) }

test "four prints of a slab's own trail give that whole trail, at least 99 times in 100" {
  set_time_limit(300s)
  var rng = random.new(1), tries = 0, successes = 0
  for number in 1..=200 {
    puzzle = Puzzle(number)
    slab = puzzle.slab

    // The slab fills up as it would in play.
    for i, trail in puzzle.answer {
      free = survey(puzzle.answer[..i], slab).free_places(slab)
      chalked = some_of(edit rng, 4, prints_of(trail, slab))
      found = fit(threaded(trail.animal, chalked, slab, free) else panic("it was refused"), slab)
      tries += 1
      if found.missing() == 0 and found.covers == fit(trail, slab).covers { successes += 1 }

      // Only hollows can leave it walking the wrong way.
      if prints_of(trail, slab).any(print => print.wear != :hollow) {
        expect toward(found.trail.heading).dot(toward(trail.heading)) > 0.0
      }
    }
  }

  expect tries > 900 and successes * 100 >= tries * 99
}

test "of two trails that aren't loose, it takes the one whose prints are free" {
  // After four steps, the allosaur could have veered to either side.
  chalked = [hollow(350.0, 389.0), hollow(450.0, 411.0), hollow(550.0, 389.0), hollow(650.0, 411.0)]
  (left, right) = (hollow(750.0, 377.0), hollow(750.0, 401.0))
  slab = Slab {
    rock: Rock { shore: box(300.0, 200.0, 800.0, 600.0) },
    prints: chalked + [left, right],
  }

  (free, taken) = each((left, right), (right, left))
  found =
    threaded(:allosaur, chalked, slab, places_of(chalked + [free])) else panic("it was refused")
  expect claims_all(found, [free]) and not claims_all(found, [taken])
}

test "it can't tell who made a print, or which foot" {
  puzzle = Puzzle(7)
  trail = puzzle.answer[each(0..6)]
  disguised =
    puzzle.slab.prints.map(print => Print { ..print, animal: :hopper, side: :left, limb: :fore })
  [plain, blind] = [puzzle.slab, Slab { ..puzzle.slab, prints: disguised }].map(
    slab => threaded(trail.animal, prints_of(trail, slab)[..4], slab, places_of(slab.prints))
  ) else panic("there are two slabs")
  expect plain is not none and plain == blind
}
