// Points and outlines. Lengths are in centimeters, x runs east and y runs south. Angles are compass
// bearings in degrees, so 0 is north and 90 is east.
import json { Json }

pub const scene_width = 1200.0
pub const scene_height = 800.0
pub const scene_middle = Point { x: scene_width / 2.0, y: scene_height / 2.0 }

pub data Point { x: F64 = 0.0, y: F64 = 0.0 }
pub Point is vector
pub Point is Json

// The step of one centimeter along a bearing.
pub fn toward(bearing: F64) -> Point {
  Point { x: bearing.to_radians().sin(), y: -bearing.to_radians().cos() }
}

// The shortest turn from one bearing to another, which is negative if it's to the left.
pub fn turn_between(from: F64, to: F64) -> F64 { (to - from + 180.0).floor_mod(360.0) - 180.0 }

pub fn Point.dot(self, other: Point) -> F64 { @x * other.x + @y * other.y }
pub fn Point.length(self) -> F64 { @dot(self).sqrt() }
pub fn Point.distance_to(self, other: Point) -> F64 { (other - self).length() }
pub fn Point.bearing(self) -> F64 { @x.atan2(-@y).to_degrees().floor_mod(360.0) }

pub fn dot(a: [Point], b: [Point]) -> F64 {
  var total = 0.0
  for i, point in a { total += point.dot(b[i]) }
  total
}

pub fn nearest_within(points: [Point], to: Point, distance: F64) -> Point? {
  points.filter(point => point.distance_to(to) <= distance).min_by(point => point.distance_to(to))
}

// A negative margin leaves out a border of the scene.
pub fn Point.is_in_scene(self, margin: F64 = 0.0) -> Bool {
  -margin <= @x <= scene_width + margin and -margin <= @y <= scene_height + margin
}

fn Point.distance_to_side(self, from: Point, to: Point) -> F64 {
  side = to - from
  if side.dot(side) == 0.0 { return @distance_to(from) }
  share = ((self - from).dot(side) / side.dot(side)).clamp(0.0, 1.0)
  @distance_to(from + side * share)
}

// A closed shape with straight sides.
pub data Outline { corners: List<Point> }

// A point is inside if a line drawn east from it crosses the outline an odd number of times.
pub fn Outline.surrounds(self, point: Point) -> Bool {
  var is_inside = false
  for i, from in @corners {
    to = @corners[(i + 1) % @corners.size]
    if (from.y > point.y) == (to.y > point.y) { continue }
    crossing = from.x + (point.y - from.y) / (to.y - from.y) * (to.x - from.x)
    if point.x < crossing { is_inside = not is_inside }
  }

  is_inside
}

pub fn Outline.passes_near(self, point: Point, distance: F64) -> Bool {
  for i, from in @corners {
    if point.distance_to_side(from, @corners[(i + 1) % @corners.size]) < distance { return true }
  }

  false
}
