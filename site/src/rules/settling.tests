import random
import ./animals { Side }
import ./geometry { toward }
import ./handling { bowed, pulled, pulled_by }
import ./helpers { allosaur, box, point, small_slab }
import ./puzzle { Puzzle }
import ./terrain { spread }

fn all_prints(slab: Slab) -> List<Point> { slab.prints.map(print => print.at) }

test "a template that is nearly right settles exactly" {
  rough = allosaur(x: 612.0, y: 386.0, heading: 92.0, stride: 194.0)
  expect fit(rough, small_slab()).missing() > 0
  found = settled(rough, small_slab(), all_prints(small_slab())) else panic("it didn't settle")
  expect found.middle.distance_to(point(600.0, 400.0)) < 0.5 and found.stride.is_near(200.0, 0.5)
}

test "a template doesn't find a trail that is far away, or that is taken" {
  expect settled(allosaur(y: 470.0), small_slab(), all_prints(small_slab())) is none
  expect settled(allosaur(y: 402.0), small_slab(), []) is none
}

test "it takes four prints to draw a template in" {
  (shore_at, prints) = each((700.0, 4), (600.0, 3))
  var slab = small_slab()
  slab.rock.shore = box(300.0, 200.0, shore_at, 600.0)
  slab.prints.retain(print => print.at.x < shore_at)
  expect slab.prints.size == prints
  expect (settled(allosaur(y: 415.0), slab, all_prints(slab)) is not none) == (prints == 4)
}

test "a template never slips by more than 40 centimeters at a ring" {
  var rng = random.new(2), settlings = 0
  for number in 1..=100 {
    puzzle = Puzzle(number)
    for trail in puzzle.answer {
      slip = point(spread(edit rng, 70.0), spread(edit rng, 70.0))
      rough = pulled(trail, :front, ring_foot(trail, :front).at + slip)
      found = settled(rough, puzzle.slab, all_prints(puzzle.slab)) else continue
      settlings += 1
      for ring in Ring.all {
        expect found.feet().any(foot => foot.at.distance_to(ring_foot(rough, ring).at) <= 40.0)
          or not ring_foot(rough, ring).at.is_in_scene()
      }
    }
  }

  expect settlings >= 50
}

test "a trail that lacks no print isn't drawn onto one more" {
  // The last foot is in a pool, just out of reach of a print that another trail might claim.
  var slab = small_slab()
  slab.rock.pools.push(box(840.0, 395.0, 880.0, 415.0))
  slab.prints[5].at.y = 424.0
  expect fit(allosaur(), slab).fits() and fit(allosaur(), slab).claimed() == 5
  expect fit(fit_either_way(allosaur(), slab, all_prints(slab)) else allosaur(), slab).claimed()
    == 6
  expect settled(allosaur(), slab, all_prints(slab)) is none
}

test "a template that is laid back to front turns to follow the toes" {
  puzzle = Puzzle(2)
  for trail in puzzle.answer {
    found = settled(turned_around(trail), puzzle.slab, all_prints(puzzle.slab))
    expect found?.heading.is_near(trail.heading, 1.0) == true
  }
}

test "a sauropod that is laid backward, with its hind feet on the fore prints, turns too" {
  slab = Puzzle(2).slab
  backward = Trail(:sauropod, point(527.0, 444.0), 260.3, 226.0, 5.7)
  expect fit(backward, slab).fits()
  found = settled(backward, slab, all_prints(slab)) else panic("it didn't settle")
  expect found.heading.is_near(Puzzle(2).answer[0].heading, 1.0)
  expect fit(found, slab).covers == fit(backward, slab).covers
}

// Whether each foot is on a print of its own side and limb, which only the right way round can be.
fn is_in_step(trail: Trail, slab: Slab) -> Bool {
  trail.feet().all(foot => slab.prints.all(print => {
    foot.at.distance_to(print.at) > 11.0
      or (print.side, print.limb) == (foot.footfall.side, foot.footfall.limb)
  }))
}

// Lays a trail backward, with its middle this many strides along.
fn backward_at(trail: Trail, strides: F64) -> Trail {
  distance = strides * trail.stride
  Trail(
    trail.animal,
    trail.point_at(distance),
    trail.heading_at(distance) + 180.0,
    trail.stride,
    -trail.bend,
  )
}

test "wherever along its trail a template is laid backward, it settles facing forward" {
  set_time_limit(120s)
  number = each(1..=200)
  puzzle = Puzzle(number)
  slab = puzzle.slab
  for trail in puzzle.answer {
    covers = fit(trail, slab).covers
    has_toes = slab.prints.any(
      print => print.wear != :hollow
        and trail.feet().any(foot => foot.at.distance_to(print.at) < 11.0)
    )
    if not has_toes { continue }

    // A sauropod's fore prints are 0.21 of a stride ahead of its hind ones.
    for strides in [-4.0, -3.0, -2.0, -1.0, 0.0, 1.0, 2.0, 3.0, 4.0] {
      for lead in [0.0, 0.21] {
        if lead > 0.0 and trail.animal != :sauropod { continue }
        if not trail.point_at((strides + lead) * trail.stride).is_in_scene() { continue }
        found = settled(backward_at(trail, strides + lead), slab, all_prints(slab))
        is_right = found is some(forward)
          and is_in_step(forward, slab)
          and fit(forward, slab).covers == covers
        expect (trail.animal, strides + lead, is_right) == (trail.animal, strides + lead, true)
      }
    }
  }
}

test "hollows have no toes, so they leave a template facing as it was" {
  found = settled(allosaur(heading: 271.0), small_slab(), all_prints(small_slab()))
  expect found?.heading.is_near(270.0, 0.1) == true
}

test "on crowded slabs, at least 19 in 20 rough placings settle on their own prints" {
  var rng = random.new(1), tries = 0, successes = 0
  for number in 1..=40 {
    puzzle = Puzzle(number)
    for trail in puzzle.answer {
      var rough = bowed(trail, point(spread(edit rng, 12.0), spread(edit rng, 12.0)))
      for ring in Ring.all {
        slip = point(spread(edit rng, 10.0), spread(edit rng, 10.0))
        rough = pulled(rough, ring, ring_foot(rough, ring).at + slip)
      }

      tries += 1
      found = settled(rough, puzzle.slab, all_prints(puzzle.slab)) else continue
      if fit(found, puzzle.slab).covers == fit(trail, puzzle.slab).covers { successes += 1 }
    }
  }

  expect successes * 20 >= tries * 19
}

test "a straight template settles on a trail that bends to either side" {
  (number, straight, lacked, prints, side) = each(
    (14, Trail(:raptor, point(738.0, 250.0), 269.0, 154.0, 0.0), 9, 12, Side.left),
    (42, Trail(:hopper, point(739.0, 340.0), 260.0, 97.0, 0.0), 16, 22, Side.right),
  )
  slab = Puzzle(number).slab
  expect fit(straight, slab).missing() == lacked
  found = settled(straight, slab, all_prints(slab)) else panic("it didn't settle")
  expect fit(found, slab).missing() == 0 and fit(found, slab).claimed() == prints
  expect found.bend * side.sign() > 1.0
}

// The advice has a player slide a new template until one ring is on a print, and pull the other.
fn straight_between_rings(trail: Trail) -> Trail {
  straight = changed(trail, Change { bend: -trail.bend })
  shift = ring_foot(trail, :back).at - ring_foot(straight, :back).at
  pulled(changed(straight, Change { shift }), :front, ring_foot(trail, :front).at)
}

test "with its rings on a curved trail, a straight template settles at least 7 times in 8" {
  set_time_limit(120s)
  var tries = 0, successes = 0
  for number in 1..=200 {
    puzzle = Puzzle(number)
    for trail in puzzle.answer.filter(trail => trail.bend != 0.0) {
      tries += 1
      found =
        settled(straight_between_rings(trail), puzzle.slab, all_prints(puzzle.slab)) else continue
      if fit(found, puzzle.slab).covers == fit(trail, puzzle.slab).covers { successes += 1 }
    }
  }

  expect tries > 1000 and successes * 8 >= tries * 7
}

fn trails_spoiled_by_a_pixel(number: Int) -> Int {
  puzzle = Puzzle(number)
  slab = puzzle.slab
  var spoiled = 0
  for trail in puzzle.answer {
    for ring in Ring.all {
      for bearing in [0.0, 90.0, 180.0, 270.0] {
        moved = pulled_by(trail, ring, toward(bearing) * 1.5, all_prints(slab))
        after = fit(settled(moved, slab, all_prints(slab)) else moved, slab)
        if after.missing() > 0 or after.covers != fit(trail, slab).covers { spoiled += 1 }
      }
    }
  }

  spoiled
}

test "each trail that a hint lays keeps its prints when either ring is pulled by a pixel" {
  expect trails_spoiled_by_a_pixel(each(1, 2, 3, 4, 5, 6, 7, 8, 56, 134, 136, 149)) == 0
}
