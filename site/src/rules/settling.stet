// Eases a template that is nearly right onto its prints, so that the puzzle is in seeing a trail
// and not in having a steady hand. This only proposes a place, and the survey decides.
import ./geometry { Point, toward }
import ./handling { Change, Ring, changed, ring_foot, turned_around }
import ./slab { Slab }
import ./survey { fit, reach }
import ./trail { Foot, Trail }

// A template never slips further than this by itself, as measured at its rings.
const farthest_slip = 40.0

// Fewer prints than this will fit almost anything.
const fewest_prints = 4

// Each round pairs the feet that are within some distance of the middle with the prints that are
// within some distance of them. The ends are furthest out of place, so they join in last.
const rounds = [
  (300.0, 26.0), (300.0, 16.0), (420.0, 18.0), (560.0, 18.0), (2000.0, 18.0), (2000.0, 11.0),
]

// A foot may be paired with a stranger's print, so there are tries at several bends.
const trial_bends = [0.0, 2.0, -2.0]

const knobs = [
  Change { shift: Point { x: 0.1 } },
  Change { shift: Point { y: 0.1 } },
  Change { turn: 0.01 },
  Change { stretch: 0.01 },
  Change { bend: 0.01 },
]

data Pairing { foot: Foot, print: Point }

// `free` has the prints that no other trail has explained. This is none if there's no fit nearby.
pub fn settled(trail: Trail, slab: Slab, free: [Point]) -> Trail? {
  claim if result is some(found) {
    found.animal == trail.animal and fit(found, slab).missing() == 0
  }

  // Settling never spoils an answer: a trail that lacks no print keeps just the prints that it has.
  claim if result is some(found) and fit(trail, slab).missing() == 0 {
    fit(found, slab).covers == fit(trail, slab).covers
  }

  found = try fit_either_way(trail, slab, free)
  before = fit(trail, slab)
  if before.missing() == 0 and fit(found, slab).covers != before.covers { none } else { found }
}

fn fit_either_way(trail: Trail, slab: Slab, free: [Point]) -> Trail? {
  ahead = fit_nearby(trail, slab, free)
  if ahead is some(found) and not walks_against_toes(found, slab) { return ahead }

  // It's easy to lay a template back to front, so that is put right too.
  turned = fit_nearby(turned_around(trail), slab, free)
  if turned is some(found) and not walks_against_toes(found, slab) { turned } else { ahead }
}

fn walks_against_toes(trail: Trail, slab: Slab) -> Bool {
  var agreement = 0.0
  for i, is_covered in fit(trail, slab).covers {
    print = slab.prints[i]
    if is_covered and print.wear != :hollow {
      agreement += toward(print.heading).dot(toward(trail.heading))
    }
  }

  agreement < 0.0
}

fn fit_nearby(trail: Trail, slab: Slab, free: [Point]) -> Trail? {
  for bend in trial_bends {
    found = drawn_to(changed(trail, Change { bend }), free)
    if is_good(found, slab, free) and has_stayed_near(trail, found) { return found }
  }

  none
}

fn is_good(trail: Trail, slab: Slab, free: [Point]) -> Bool {
  found = fit(trail, slab)
  for i, print in slab.prints {
    if found.covers[i] and not free.has(print.at) { return false }
  }

  found.missing() == 0 and found.claimed() >= fewest_prints
}

fn has_stayed_near(before: Trail, after: Trail) -> Bool {
  before.animal == after.animal
    and Ring.all.all(
      ring => ring_foot(before, ring).at.distance_to(ring_foot(after, ring).at) <= farthest_slip
    )
}

fn drawn_to(start: Trail, prints: [Point]) -> Trail {
  var trail = start
  for (extent, pull) in rounds {
    feet = trail.feet().filter(foot => foot.at.distance_to(trail.middle) <= extent)
    pairings =
      feet.filter_map(foot => Pairing { foot, print: try nearest(prints, foot.at, within: pull) })
    trail = changed(trail, best_change(trail, pairings))
  }

  trail
}

pub fn nearest(points: [Point], to: Point, within: F64 = reach) -> Point? {
  points.filter(point => point.distance_to(to) <= within).min_by(point => point.distance_to(to))
}

// Finds the change that brings the feet closest to their prints, by least squares. Each knob in
// turn takes up as much as it can of the gaps that are left.
fn best_change(trail: Trail, pairings: [Pairing]) -> Change {
  effects = knobs.map(knob => effect_of(knob, trail, pairings))
  var gaps = pairings.map(pairing => pairing.print - pairing.foot.at)
  var change = Change {}
  for _ in 0..20 {
    for k, effect in effects {
      strength = dot(effect, effect)
      if strength == 0.0 { continue }
      amount = dot(effect, gaps) / strength
      change += knobs[k] * amount
      for i, step in effect { gaps[i] -= step * amount }
    }
  }

  change
}

// How far each foot moves when a knob is turned.
fn effect_of(knob: Change, trail: Trail, pairings: [Pairing]) -> List<Point> {
  (more, less) = (changed(trail, knob * 0.5), changed(trail, knob * -0.5))
  pairings.map(pairing => {
    Foot { cycle, footfall, .. } = pairing.foot
    more.foot(cycle, footfall).at - less.foot(cycle, footfall).at
  })
}

fn dot(a: [Point], b: [Point]) -> F64 {
  var total = 0.0
  for i, point in a { total += point.dot(b[i]) }
  total
}

// How far apart two places of a template are, going by its handles, whichever way it faces.
pub fn gap_between(one: Trail, other: Trail) -> F64 {
  min(gap_at_handles(one, other), gap_at_handles(one, turned_around(other)))
}

fn gap_at_handles(one: Trail, other: Trail) -> F64 {
  at_rings = Ring.all.sum(ring => ring_foot(one, ring).at.distance_to(ring_foot(other, ring).at))
  at_rings + one.middle.distance_to(other.middle)
}
