import ./helpers { AnyTrail, allosaur, is_at, point }

// The middle stops at the edge of the scene, which would drag the pinned ring along.
fn centered(any_trail: AnyTrail) -> Trail { AnyTrail { ..any_trail, x: 128, y: 128 }.trail() }

fn ring_moved(before: Trail, after: Trail, ring: Ring) -> F64 {
  ring_foot(before, ring).at.distance_to(ring_foot(after, ring).at)
}

test "a ring follows the pointer, and swings the template about the other" {
  expect is_at(ring_foot(allosaur(), :back).at, 350.0, 389.0)
  trail = pulled(allosaur(), :front, point(328.0, 789.0))
  expect is_at(ring_foot(trail, :front).at, 328.0, 789.0)
  expect is_at(ring_foot(trail, :back).at, 350.0, 389.0)
  expect trail.heading.is_near(180.0, 0.01) and trail.stride.is_near(160.0, 0.01)
}

test "a pull stops at the stride's limits" {
  expect pulled(allosaur(), :front, point(1190.0, 400.0)).stride == 210.0
  expect pulled(allosaur(), :front, point(350.0, 389.0)).stride == 150.0
}

test "the other ring stays put, wherever one is pulled" (
  any_trail: AnyTrail,
  ring: Ring,
  x: i8,
  y: i8,
) {
  trail = centered(any_trail)
  after = pulled(trail, ring, ring_foot(trail, ring).at + point(F64(x), F64(y)))
  expect ring_moved(trail, after, if ring == :back { :front } else { :back }) < 0.01
  expect after.bend == trail.bend
}

test "the middle follows a push, between rings that stay put" {
  trail = bowed(allosaur(), point(40.0, -20.0))
  expect trail.middle.y.is_near(380.0, 0.5) and trail.bend > 0.0
  expect ring_moved(allosaur(), trail, :back) < 0.01
    and ring_moved(allosaur(), trail, :front) < 0.01
  expect bowed(allosaur(), point(0.0, 300.0)).bend == -8.0
}

test "only a sauropod can turn hind for fore, and then it covers the same places" (
  any_trail: AnyTrail,
) {
  trail = centered(any_trail)
  expect (turned_hind_for_fore(trail) is not none) == (trail.animal == :sauropod)
  turned = turned_hind_for_fore(trail) else return
  for foot in trail.feet().filter(foot => foot.at.is_in_scene()) {
    expect turned.feet().any(
      other => is_at(other.at, foot.at.x, foot.at.y) and other.footfall.limb != foot.footfall.limb
    )
  }
}

test "turning around swaps the rings" (any_trail: AnyTrail) {
  trail = any_trail.trail()
  back = ring_foot(trail, :back).at
  expect is_at(ring_foot(turned_around(trail), :front).at, back.x, back.y)
}

// A pixel is 1.5 centimeters on a laptop, and 3.3 on a phone.
test "a slight pull moves a template only slightly, wherever its ring is and whatever is near it" (
  any_trail: AnyTrail,
  ring: Ring,
  pull: (i8, i8),
  to_print: (i8, i8),
) {
  trail = any_trail.trail()
  shift = point(F64(pull.0), F64(pull.1)) * 0.03
  print = ring_foot(trail, ring).at + point(F64(to_print.0), F64(to_print.1)) * 0.1
  after = pulled_by(trail, ring, shift, each([], [print]))
  for end in Ring.all {
    moved = ring_foot(trail, end).at.distance_to(ring_foot(after, end).at)
    expect moved <= 2.0 * shift.length() + 0.01
  }
}

test "a ring that's pulled near a free print is drawn onto it" {
  after = pulled_by(allosaur(), :front, point(0.0, 40.0), [point(845.0, 458.0)])
  expect ring_foot(after, :front).at.distance_to(point(845.0, 458.0)) < 0.1
}
