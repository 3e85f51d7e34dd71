// Eases a template that is nearly right onto its prints, so that the puzzle is in seeing a trail
// and not in having a steady hand. This only proposes a place, and the survey decides.
import ./geometry { Point, dot, nearest_within }
import ./handling { Change, Ring, changed, ring_foot, turned_around, turned_hind_for_fore }
import ./plausibility { claims_only, fits_free_prints, follows_toes, pull_of_toes }
import ./slab { Slab }
import ./survey { fit }
import ./trail { Foot, Trail }

// A template never slips further than this by itself, as measured at its rings.
const farthest_slip = 40.0

// Each round pairs the feet that are within some distance of the middle with the prints that are
// within some distance of them. The ends are furthest out of place, so they join in last.
const rounds = [
  (300.0, 26.0), (300.0, 16.0), (420.0, 18.0), (560.0, 18.0), (2000.0, 18.0), (2000.0, 11.0),
]

// A foot may be paired with a stranger's print, so there are tries at several bends.
const trial_bends = [0.0, 2.0, -2.0]

const knobs = [
  Change { shift: Point { x: 0.1 } },
  Change { shift: Point { y: 0.1 } },
  Change { turn: 0.01 },
  Change { stretch: 0.01 },
  Change { bend: 0.01 },
]

data Pairing { foot: Foot, print: Point }

// `free` has the places of the prints that are free without this template. This is none if there's
// no fit nearby.
pub fn settled(trail: Trail, slab: Slab, free: [Point]) -> Trail? {
  claim if result is some(found) {
    found.animal == trail.animal and not fit(found, slab).is_loose()
  }

  // It isn't drawn into the river, or onto so few prints that anything would fit them.
  claim if result is some(found) { fit(found, slab).claimed() >= 4 }

  // Settling never spoils an answer: a template that isn't loose keeps just the prints that it has.
  claim if result is some(found) and not fit(trail, slab).is_loose() {
    fit(found, slab).covers == fit(trail, slab).covers
  }

  // It never ends up walking against the toes, or on a print that isn't free.
  claim if result is some(found) { pull_of_toes(found, slab.prints) >= 0.0 }
  claim if result is some(found) { claims_only(free, found, slab) }

  found = try fit_either_way(trail, slab, free)
  before = fit(trail, slab)
  if not before.is_loose() and fit(found, slab).covers != before.covers { none } else { found }
}

fn fit_either_way(trail: Trail, slab: Slab, free: [Point]) -> Trail? {
  for start in ways_to_face(trail) {
    found = fit_nearby(start, slab, free) else continue
    if follows_toes(found, slab) { return found }
  }

  none
}

// It's easy to lay a template back to front, so that is put right too.
fn ways_to_face(trail: Trail) -> List<Trail> {
  claim every way in result { way.animal == trail.animal }

  var ways: List<Trail> = [trail, turned_around(trail)]
  if turned_hind_for_fore(trail) is some(turned) { ways.push(turned) }
  ways
}

fn fit_nearby(trail: Trail, slab: Slab, free: [Point]) -> Trail? {
  claim if result is some(found) {
    found.animal == trail.animal
      and not fit(found, slab).is_loose()
      and fit(found, slab).claimed() >= 4
      and claims_only(free, found, slab)
  }

  for bend in trial_bends {
    found = drawn_to(changed(trail, Change { bend }), free)
    if fits_free_prints(found, slab, free) and has_stayed_near(trail, found) { return found }
  }

  // A foot that's under water can be drawn to a stranger's print, and spoil a fit that was good.
  if fits_free_prints(trail, slab, free) { trail } else { none }
}

fn has_stayed_near(before: Trail, after: Trail) -> Bool {
  before.animal == after.animal
    and Ring.all.all(
      ring => ring_foot(before, ring).at.distance_to(ring_foot(after, ring).at) <= farthest_slip
    )
}

fn drawn_to(start: Trail, prints: [Point]) -> Trail {
  var trail = start
  for (extent, pull) in rounds {
    feet = trail.feet().filter(foot => foot.at.distance_to(trail.middle) <= extent)
    pairings =
      feet.filter_map(foot => Pairing { foot, print: try nearest_within(prints, foot.at, pull) })
    trail = changed(trail, easing_change(trail, pairings))
  }

  trail
}

// Finds the change that brings the feet closest to their prints, by least squares. Each knob in
// turn takes up as much as it can of the gaps that are left.
//
// pinning.stet fits feet to prints too, but the two can't be swapped. This starts from where the
// player put the template, and leaves it there in any way that the prints don't decide. That one
// has no place to start from, and goes straight to the closest fit.
fn easing_change(trail: Trail, pairings: [Pairing]) -> Change {
  effects = knobs.map(knob => effect_of(knob, trail, pairings))
  var gaps = pairings.map(pairing => pairing.print - pairing.foot.at)
  var change = Change {}
  for _ in 0..20 {
    for k, effect in effects {
      strength = dot(effect, effect)
      if strength == 0.0 { continue }
      amount = dot(effect, gaps) / strength
      change += knobs[k] * amount
      for i, step in effect { gaps[i] -= step * amount }
    }
  }

  change
}

// How far each foot moves when a knob is turned.
fn effect_of(knob: Change, trail: Trail, pairings: [Pairing]) -> List<Point> {
  (more, less) = (changed(trail, knob * 0.5), changed(trail, knob * -0.5))
  pairings.map(pairing => {
    Foot { cycle, footfall, .. } = pairing.foot
    more.foot(cycle, footfall).at - less.foot(cycle, footfall).at
  })
}

// A small step only settles if it went toward the fit. Otherwise no step could ever leave one.
pub fn settled_after_step(before: Trail, after: Trail, slab: Slab, free: [Point]) -> Trail {
  found = settled(after, slab, free) else after
  if gap_between(after, found) < gap_between(before, found) { found } else { after }
}

// How far apart two places of a template are, going by its handles, whichever way it faces.
fn gap_between(one: Trail, other: Trail) -> F64 {
  ways_to_face(other).map(way => gap_at_handles(one, way)).min() else panic("it faces no way")
}

fn gap_at_handles(one: Trail, other: Trail) -> F64 {
  at_rings = Ring.all.sum(ring => ring_foot(one, ring).at.distance_to(ring_foot(other, ring).at))
  at_rings + one.middle.distance_to(other.middle)
}
