import random { Rng }
import ./geometry { toward }
import ./helpers { hollow, point, small_slab }
import ./puzzle { Puzzle }

// One time in three, a number is at one of its limits.
fn often_extreme(edit rng: Rng, low: F64, high: F64) -> F64 {
  (low + (high - low) * (rng.float() * 1.5 - 0.25)).clamp(low, high)
}

fn any_trail(edit rng: Rng) -> Trail {
  animal = Animal.all[rng.below(6)]
  Trail(
    animal,
    point(rng.float() * 1200.0, rng.float() * 800.0),
    rng.float() * 360.0,
    often_extreme(edit rng, animal.shortest, animal.longest),
    often_extreme(edit rng, -8.0, 8.0),
  )
}

// Half of the time these are neighbors, or all but one are, since those say least about a trail.
fn some_of<T: Copy>(edit rng: Rng, count: Int, all: [T]) -> List<T> {
  var rest: List<T> = all, picked = List<T>()
  neighbors = [0, 0, count - 1, count][rng.below(4)]
  from = rng.below(all.size - neighbors + 1)
  for _ in 0..neighbors { picked.push(rest.remove(from)) }
  while picked.size < count { picked.push(rest.remove(rng.below(rest.size))) }
  picked
}

test "no animal is refused whose feet could come within 6 centimeters of every chalked print" {
  set_time_limit(300s)
  rock = Puzzle(1).slab.rock
  var rng = random.new(1), tries = 0
  while tries < 1500 {
    trail = any_trail(edit rng)
    feet = trail.feet().filter(foot => rock.shore.surrounds(foot.at))
    if feet.size < 4 { continue }
    tries += 1

    // The feet are all as far off as they may be: any way at all, or one against all the others.
    count = if rng.chance(0.6) { 4 } else { rng.between(4, feet.size) }
    (way, is_lopsided) = (rng.float() * 360.0, rng.chance(0.5))
    var chalked = List<Print>()
    for i, foot in some_of(edit rng, count, feet) {
      off = if not is_lopsided { rng.float() * 360.0 } else if i == 0 { way + 180.0 } else { way }
      at = foot.at + toward(off) * 6.0
      chalked.push(hollow(at.x, at.y))
    }

    found = threaded(trail.animal, chalked, Slab { rock, prints: chalked })
    expect (trail, found is none) == (trail, false)
  }
}

test "a print that least squares would leave out of reach is brought within it" {
  trail = Trail(:hopper, point(600.0, 400.0), 90.0, 90.0, 0.0)
  var chalked = trail.feet()
    .filter(foot => 90.0 < foot.at.x < 1110.0)
    .map(foot => hollow(foot.at.x + 6.0, foot.at.y))
  chalked[10].at.x -= 12.0
  expect threaded(:hopper, chalked, Slab { ..small_slab(), prints: chalked }) is not none
}

test "no trail is threaded past its animal's stride limits" {
  (stride, is_laid) = each((135.0, false), (150.0, true), (210.0, true), (225.0, false))
  chalked = List.filled_by(10, i => hollow(100.0 + F64(i) * stride / 2.0, [389.0, 411.0][i % 2]))
  expect (threaded(:allosaur, chalked, Slab { ..small_slab(), prints: chalked }) is not none)
    == is_laid
}

test "a threaded trail follows the toes" {
  heading = each(90.0, 270.0)
  prints = small_slab().prints.map(print => Print { ..print, heading, wear: :worn })
  found = threaded(:allosaur, prints[..4], Slab { ..small_slab(), prints })
  expect found?.heading.is_near(heading, 0.1) == true
}
