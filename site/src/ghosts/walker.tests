import ../rules/helpers { AnyTrail, allosaur, point, small_slab }
import ../rules/survey { fit }

test "the speed follows Alexander's formula" {
  // A stride of 2 m under a hip of 1.5 m gives 0.783 * 3.182 * 0.622 meters a second.
  expect speed(allosaur()).is_near(155.0, 0.1)
}

test "a foot that is down is on one of the trail's own footfalls" (
  any_trail: AnyTrail,
  distance: i8,
) {
  trail = AnyTrail { ..any_trail, x: 128, y: 128 }.trail()
  walker = Walker { trail, build: anatomy(trail.animal), distance: F64(distance) }
  for leg in walker.legs() {
    is_on_footfall = trail.feet()
      .any(foot => foot.footfall == leg.footfall and foot.at.distance_to(leg.foot) < 0.01)
    expect is_on_footfall or not leg.is_planted
  }
}

test "an animal treads on every print in turn, and then comes round again" {
  found = fit(allosaur(), small_slab())
  var trodden = List<F64>()
  for tenth in 0..200 {
    for leg in walker_after(found, F64(tenth) / 10.0).legs() {
      x = leg.foot.x.round()
      if leg.is_planted
          and 300.0 < x < 900.0
          and not trodden.reversed()[..min(2, trodden.size)].has(x) {
        trodden.push(x)
      }
    }
  }

  expect trodden[..8] == [350.0, 450.0, 550.0, 650.0, 750.0, 850.0, 350.0, 450.0]
}
