// The proofs take it on trust where a trail's feet fall, how far a foot reaches, and what is inside
// an outline. So here is a plain judge that works those out in other ways, with numbers of its own.
// It mustn't call the code that it checks.
import math { pi }
import random { Rng }
import ./animals { Animal }
import ./geometry { Outline, Point }
import ./helpers { AnyTrail }
import ./puzzle { Puzzle }
import ./slab { Rock, Slab }
import ./survey { survey }
import ./terrain { spread }
import ./trail { Trail }

// Each foot is a share of a stride ahead, and so many centimeters to the right.
fn footfalls(animal: Animal) -> List<(F64, F64)> {
  match animal {
    :allosaur => [(-0.25, -11.0), (0.25, 11.0)]
    :iguanodon => [(-0.25, -25.0), (0.25, 25.0)]
    :hopper => [(0.0, -14.0), (0.0, 14.0)]
    :sauropod => [(-0.25, -38.0), (0.25, 38.0), (-0.04, -38.0), (0.46, 38.0)]
    :raptor => [(-0.13, -13.0), (0.13, 13.0)]
    :crocodile => [(-0.25, -48.0), (0.25, 48.0), (-0.12, -25.0), (0.38, 25.0)]
  }
}

// This swings about the center of the trail's circle, where the code goes along a chord.
fn place_on(trail: Trail, distance: F64, across: F64) -> Point {
  var ahead = distance, right = across
  if trail.bend.abs() > 0.0001 {
    radius = 100.0 * 180.0 / (pi * trail.bend)
    ahead = (radius - across) * (distance / radius).sin()
    right = radius - (radius - across) * (distance / radius).cos()
  }

  (sin, cos) = ((trail.heading * pi / 180.0).sin(), (trail.heading * pi / 180.0).cos())
  Point {
    x: trail.middle.x + ahead * sin + right * cos,
    y: trail.middle.y - ahead * cos + right * sin,
  }
}

fn is_in_sight(place: Point) -> Bool { 0.0 <= place.x <= 1200.0 and 0.0 <= place.y <= 800.0 }

// It goes as far each way as half of the tightest circle.
fn feet_in_sight(trail: Trail) -> List<Point> {
  var feet = List<Point>()
  for cycle in -25..=25 {
    if (F64(cycle) * trail.stride).abs() > 2250.0 { continue }
    for (ahead, across) in footfalls(trail.animal) {
      feet.push(place_on(trail, (F64(cycle) + ahead) * trail.stride, across))
    }
  }

  feet.filter(is_in_sight)
}

// Someone inside an outline turns right round as they follow it with their eyes.
fn winds_around(outline: Outline, place: Point) -> Bool {
  var turned = 0.0
  for i, corner in outline.corners {
    (a, b) = (corner - place, outline.corners[(i + 1) % outline.corners.size] - place)
    turned += (a.x * b.y - a.y * b.x).atan2(a.x * b.x + a.y * b.y)
  }

  turned.abs() > pi
}

fn would_show(rock: Rock, place: Point) -> Bool {
  winds_around(rock.shore, place)
    and not (rock.pools + rock.breaks).any(patch => winds_around(patch, place))
}

fn are_within(distance: F64, a: Point, b: Point) -> Bool {
  (a.x - b.x).powi(2) + (a.y - b.y).powi(2) <= distance.powi(2)
}

data Judgment { claimants: List<Int>, lacking: List<Int>, is_solved: Bool }

fn judge(trails: [Trail], slab: Slab) -> Judgment {
  walks = trails.map(feet_in_sight)
  claimants = slab.prints.map(
    print => walks.count(feet => feet.any(foot => are_within(11.0, foot, print.at)))
  )
  lacking = walks.map(feet => feet.count(foot => {
    not slab.prints.any(print => are_within(11.0, foot, print.at)) and would_show(slab.rock, foot)
  }))

  Judgment {
    claimants,
    lacking,
    is_solved: claimants.all(count => count == 1) and lacking.all(count => count == 0),
  }
}

fn expect_same_judgment(trails: [Trail], slab: Slab) -> Bool {
  found = survey(trails, slab)
  lacking = found.fits.map(fit => fit.missing())
  expect Judgment { claimants: found.claimants, lacking, is_solved: found.is_solved() }
    == judge(trails, slab)
  found.is_solved()
}

fn expect_same_feet(trail: Trail) {
  feet = trail.feet().map(foot => foot.at).filter(is_in_sight)
  expected = feet_in_sight(trail)
  expect feet.size == expected.size
  for i, foot in feet { expect are_within(0.001, foot, expected[i]) }
}

test "a trail's feet fall where the plain judge puts them" (any_trail: AnyTrail) {
  trail = any_trail.trail()

  // A foot that's just on the scene's edge could be rounded either way, so the middle is moved off
  // the round numbers that are generated.
  expect_same_feet(
    Trail(
      trail.animal,
      trail.middle * 0.9999 + Point { x: 0.0137, y: 0.0137 },
      trail.heading,
      trail.stride,
      trail.bend,
    )
  )
}

test "the tightest arcs from a corner have the feet that the plain judge gives them" {
  (animal, heading) = (each(Animal.all), each(25..=60))
  expect_same_feet(Trail(animal, Point { x: 0.01, y: 0.01 }, F64(heading), 0.0, 8.0))
}

test "any templates at all are judged as the plain judge does" (number: u8, laid: [AnyTrail; 3]) {
  _ = expect_same_judgment(laid.map(any_trail => any_trail.trail()), Puzzle(1 + Int(number)).slab)
}

fn nudged(edit rng: Rng, trail: Trail) -> Trail {
  Trail(
    trail.animal,
    trail.middle + Point { x: spread(edit rng, 7.0), y: spread(edit rng, 7.0) },
    trail.heading + spread(edit rng, 0.4),
    trail.stride + spread(edit rng, 1.0),
    trail.bend + spread(edit rng, 0.15),
  )
}

test "answers that are a little off are accepted and refused as the plain judge does" {
  set_time_limit(120s)
  var rng = random.new(1), accepted = 0
  for number in 1..=200 {
    puzzle = Puzzle(number)
    expect expect_same_judgment(puzzle.answer, puzzle.slab)
    if expect_same_judgment(puzzle.answer.map(trail => nudged(edit rng, trail)), puzzle.slab) {
      accepted += 1
    }
  }

  // The nudges are on the edge of what's accepted, so both verdicts have to be common.
  expect 40 <= accepted <= 160
}

test "no print can stand in for two feet of one trail" (any_trail: AnyTrail) {
  feet =
    AnyTrail { ..any_trail, x: 128, y: 128 }.trail().feet().map(foot => foot.at).filter(is_in_sight)
  for i, foot in feet {
    expect not feet[..i].any(other => are_within(22.0, foot, other))
  }
}
