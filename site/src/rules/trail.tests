import ./helpers { AnyTrail, is_at, point }

test "an allosaur that walks east puts its left feet to the north" {
  trail = Trail(:allosaur, point(600.0, 400.0), 90.0, 200.0, 0.0)
  feet = trail.feet().filter(foot => foot.cycle is 0 | 1)
  expect feet.map(foot => foot.footfall.side) == [:left, :right, :left, :right]
  expect is_at(feet[0].at, 550.0, 389.0) and is_at(feet[1].at, 650.0, 411.0)
  expect is_at(feet[2].at, 750.0, 389.0) and is_at(feet[3].at, 850.0, 411.0)
}

test "a bent trail follows a circle" {
  // At 6 degrees a meter, a quarter turn takes 15 meters, on a radius of 954.9 centimeters.
  trail = Trail(:hopper, point(100.0, 700.0), 0.0, 100.0, 6.0)
  expect is_at(trail.point_at(1500.0), 1054.9, -254.9)
  expect is_at(trail.point_at(1500.0, across: 10.0), 1054.9, -244.9)
  expect trail.heading_at(1500.0) == 90.0
}

test "each animal has its own stride limits" {
  strides = Animal.all.map(
    animal => [0.0, 999.0].map(stride => Trail(animal, point(0.0, 0.0), 0.0, stride, 0.0).stride)
  )
  expect strides == [
    [150.0, 210.0],
    [105.0, 145.0],
    [90.0, 140.0],
    [180.0, 240.0],
    [125.0, 175.0],
    [150.0, 200.0],
  ]
}

test "numbers past the limits stop at them" {
  trail = Trail(:allosaur, point(-5.0, 900.0), -90.0, 999.0, -99.0)
  expect (trail.stride, trail.bend, trail.heading) == (210.0, -8.0, 270.0)
  expect trail.middle == point(0.0, 800.0)
  expect Trail(:allosaur, point(0.0, 0.0), 0.0, F64.nan(), 0.0).stride == 150.0
}

test "a trail leaves out no foot that falls in the scene" (any_trail: AnyTrail) {
  trail = any_trail.trail()
  feet = trail.feet()

  // This is half of the tightest circle, after which an arc would come round again.
  most = (2250.0 / trail.stride).to_int_clamped()
  for cycle in -most..=most {
    for footfall in trail.animal.rhythm() {
      foot = trail.foot(cycle, footfall)
      expect feet.has(foot) or not foot.at.is_in_scene()
    }
  }
}

test "the tightest arc from one corner has its feet in the opposite corner" {
  trail = Trail(:hopper, point(0.0, 0.0), 39.0, 100.0, 8.0)
  expect trail.feet().any(foot => is_at(foot.at, 1182.25, 769.5))
}

test "a saved trail with too long a stride is refused" {
  saved = json.encode(Trail(:allosaur, point(1.0, 2.0), 3.0, 200.5, 4.0))
  expect json.try_decode<Trail>(saved)?.stride == 200.5
  expect json.try_decode<Trail>(saved.replace("200.5", "210.5")) is none
}
