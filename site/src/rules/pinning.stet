// Finds the trail that comes closest to some prints, once it's been said which foot made each.
import ./animals { Animal, Footfall }
import ./geometry { Point, dot, scene_height, scene_middle, scene_width }
import ./survey { reach }
import ./trail { Trail, sharpest_bend }

// One foot, counted in strides from any one of them, and the print that it should come down on.
pub data Pin { cycle: Int, footfall: Footfall, print: Point }

// A trail's middle can't leave the scene, so `shape` stays put and heads north, and `move` carries
// it to its place. `gaps` go from each pinned foot to its print.
pub type Pinned {
  pub readonly shape: Trail,
  pub readonly pins: List<Pin>,
  move: Move,
  gaps: List<Point>,
}

// Turns to the right about `from`, by an angle with this sine and cosine, and slides that to `to`.
data Move { from: Point, to: Point, sin: F64, cos: F64 }

fn Move.carry(self, point: Point) -> Point {
  Point { x, y } = point - @from
  @to + Point { x: @cos * x - @sin * y, y: @sin * x + @cos * y }
}

// Slides and turns a trail of this stride and bend to where the squares of its gaps add up least.
pub fn Pinned.new(animal: Animal, stride: F64, bend: F64, pins: [Pin]) -> Pinned {
  shape = Trail(animal, scene_middle, 0.0, stride, bend)
  feet = pins.map(pin => shape.foot(pin.cycle, pin.footfall).at)
  (from, to) = (middle_of(feet), middle_of(pins.map(pin => pin.print)))
  var along = 0.0, across = 0.0
  for i, pin in pins {
    (foot, print) = (feet[i] - from, pin.print - to)
    along += foot.dot(print)
    across += foot.x * print.y - foot.y * print.x
  }

  turn = across.atan2(along)
  move = Move { from, to, sin: turn.sin(), cos: turn.cos() }
  gaps = List.filled_by(pins.size, i => pins[i].print - move.carry(feet[i]))
  Pinned { shape, pins, move, gaps }
}

fn middle_of(points: [Point]) -> Point {
  var total = Point {}
  for point in points { total += point }
  total * (1.0 / F64(points.size))
}

pub fn Pinned.foot_at(self, cycle: Int, footfall: Footfall) -> Point {
  @move.carry(@shape.foot(cycle, footfall).at)
}

// The sum of the squares of the gaps.
pub fn Pinned.strain(self) -> F64 { dot(@gaps, @gaps) }

pub fn Pinned.widest_gap(self) -> F64 {
  @gaps.map(gap => gap.length()).max() else panic("nothing is pinned")
}

// Adds a pin, and then stretches and bends the trail to suit them all.
pub fn Pinned.with_pin(self, pin: Pin) -> Pinned {
  var pinned = Pinned(@shape.animal, @shape.stride, @shape.bend, copy @pins + [pin])
  for _ in 0..6 {
    (stretch, bend) = pinned.best_stretch_and_bend()
    if stretch.abs() < 0.05 and bend.abs() < 0.01 { break }
    pinned = pinned.changed(stretch, bend)
  }

  pinned
}

fn Pinned.changed(self, stretch: F64, bend: F64) -> Pinned {
  Pinned(@shape.animal, @shape.stride + stretch, @shape.bend + bend, @pins)
}

// One step of least squares in the stride and the bend, which keeps within the limits of both.
// `Pinned.new` works out the place and the heading exactly, so they're not searched for, as they
// are by `easing_change` in settling.stet.
fn Pinned.best_stretch_and_bend(self) -> (F64, F64) {
  Trail { animal, stride, bend, .. } = @shape

  // Each is tried away from its nearer limit, where it would have no effect.
  by_stretch = @closing(if stride < animal.usual_stride() { 0.01 } else { -0.01 }, 0.0)
  by_bend = @closing(0.0, if bend < 0.0 { 0.01 } else { -0.01 })

  // The little that's added keeps a number still if the pins say nothing about it.
  (stretching, bending) = (dot(by_stretch, by_stretch) + 0.001, dot(by_bend, by_bend) + 0.001)
  both = dot(by_stretch, by_bend)
  (to_stretch, to_bend) = (dot(by_stretch, @gaps), dot(by_bend, @gaps))

  // If one of them stops at a limit, the other takes up what it can.
  (leftmost, rightmost) = (-sharpest_bend - bend, sharpest_bend - bend)
  free_bend = (stretching * to_bend - both * to_stretch) / (stretching * bending - both * both)
  stretch = ((to_stretch - both * free_bend.clamp(leftmost, rightmost)) / stretching).clamp(
    animal.shortest - stride,
    animal.longest - stride,
  )
  (stretch, ((to_bend - both * stretch) / bending).clamp(leftmost, rightmost))
}

// How fast each gap closes under a small change to the stride or to the bend.
fn Pinned.closing(self, stretch: F64, bend: F64) -> List<Point> {
  after = @changed(stretch, bend).gaps
  List.filled_by(@gaps.size, i => (@gaps[i] - after[i]) * (1.0 / (stretch + bend)))
}

// Least squares can leave one print out of reach to spare the rest, so that one is pinned again.
pub fn Pinned.tightened(self) -> Pinned {
  var pinned = self
  for _ in 0..20 {
    widest = pinned.widest_gap()
    if widest < reach { break }
    worst = pinned.gaps.find_where(gap => gap.length() == widest) else panic("no gap is the widest")
    pinned = pinned.with_pin(pinned.pins[worst])
  }

  pinned
}

// The strides that could be on the rock, given that the one numbered 0 is.
pub fn Pinned.cycles(self) -> List<Int> {
  most = (1500.0 / @shape.stride).to_int_clamped(0, 100)
  List.filled_by(2 * most + 1, i => i - most)
}

// Its middle is as near to the scene's as can be, so that its handles are in reach.
pub fn Pinned.trail(self) -> Trail {
  distance = @cycles()
      .map(cycle => F64(cycle) * @shape.stride)
      .min_by(distance => remoteness(@move.carry(@shape.point_at(distance))))
    else panic("it has no strides")
  heading = @shape.heading_at(distance) + @move.sin.atan2(@move.cos).to_degrees()
  Trail(@shape.animal, @move.carry(@shape.point_at(distance)), heading, @shape.stride, @shape.bend)
}

// This is under 1 in the scene, and over 1 outside it.
fn remoteness(point: Point) -> F64 {
  Point { x, y } = point - scene_middle
  2.0 * max(x.abs() / scene_width, y.abs() / scene_height)
}
