// A trail is a template as it lies on the slab: an animal's rhythm, repeated along a gentle arc
// that runs out into the river at both ends.
import json { Json }
import ./animals { Animal, Footfall }
import ./geometry { Point, scene_height, scene_width, toward }

// This is in degrees for each meter walked.
pub const sharpest_bend = 8.0

// This is half of the tightest circle, after which an arc would come round again.
const farthest_walk = 2250.0

// No foot is this far from the middle of its stride, so a stride whose middle is further outside
// the scene has no foot in it.
const farthest_foot = 160.0

// `heading` is the bearing at `middle`, and a positive `bend` turns to the right.
pub type Trail {
  pub readonly animal: Animal,
  pub readonly middle: Point,
  pub readonly heading: F64,
  pub readonly stride: F64,
  pub readonly bend: F64,
}
  // No trail is ever outside its animal's stride limits, or bent more than gently.
  claim @animal.shortest <= @stride <= @animal.longest
  claim -sharpest_bend <= @bend <= sharpest_bend

  // A template can't be lost off the edge of the scene.
  claim 0.0 <= @middle.x <= scene_width and 0.0 <= @middle.y <= scene_height
  claim 0.0 <= @heading <= 360.0

pub Trail is Json

// Makes the nearest trail to these numbers that is within the limits.
pub fn Trail.new(animal: Animal, middle: Point, heading: F64, stride: F64, bend: F64) -> Trail {
  claim result.animal == animal
  claim if animal.shortest <= stride <= animal.longest { result.stride == stride }
  claim if -sharpest_bend <= bend <= sharpest_bend { result.bend == bend }
  claim if 0.0 <= middle.x <= scene_width and 0.0 <= middle.y <= scene_height {
    result.middle == middle
  }

  tested claim if 0.0 <= heading < 360.0 { result.heading == heading }

  Trail {
    animal,
    middle: Point { x: limit(middle.x, 0.0, scene_width), y: limit(middle.y, 0.0, scene_height) },
    heading: limit(heading.floor_mod(360.0), 0.0, 360.0),
    stride: limit(stride, animal.shortest, animal.longest),
    bend: limit(bend, -sharpest_bend, sharpest_bend),
  }
}

// Unlike `clamp`, this gives a number even for NaN.
fn limit(value: F64, low: F64, high: F64) -> F64 {
  if value > high { high } else if value >= low { value } else { low }
}

// The bearing after walking this far from the middle.
pub fn Trail.heading_at(self, distance: F64) -> F64 { @heading + @bend * distance / 100.0 }

// The point that is `distance` ahead of the middle, and `across` to the right of the line of
// travel.
pub fn Trail.point_at(self, distance: F64, across: F64 = 0.0) -> Point {
  half_turn = (@bend * distance / 200.0).to_radians()
  chord = if half_turn.abs() < 0.000001 { distance } else { distance * half_turn.sin() / half_turn }
  on_line = @middle + toward(@heading_at(distance / 2.0)) * chord
  on_line + toward(@heading_at(distance) + 90.0) * across
}

// One foot of a trail. `cycle` counts whole strides from the middle, and `distance` centimeters.
pub data Foot { cycle: Int, footfall: Footfall, distance: F64, at: Point, heading: F64 }

pub fn Trail.foot(self, cycle: Int, footfall: Footfall) -> Foot {
  distance = (F64(cycle) + footfall.along) * @stride
  at = @point_at(distance, across: footfall.side.sign() * footfall.out)
  Foot { cycle, footfall, distance, at, heading: @heading_at(distance) }
}

// The strides that are in or near the scene, in the order in which they're walked.
fn Trail.cycles(self) -> List<Int> {
  most = (farthest_walk / @stride).to_int_clamped(0, 100)
  var cycles = List<Int>()
  for cycle in -most..=most {
    if @point_at(F64(cycle) * @stride).is_in_scene(margin: farthest_foot) { cycles.push(cycle) }
  }

  cycles
}

pub fn Trail.feet(self) -> List<Foot> {
  rhythm = @animal.rhythm()
  @cycles().flat_map(cycle => rhythm.map(footfall => @foot(cycle, footfall)))
}

// The distances from the middle at which the trail comes into sight and goes out of it.
pub fn Trail.span(self) -> (F64, F64) {
  cycles = @cycles()
  (F64(cycles.first() else 0) * @stride - @stride, F64(cycles.last() else 0) * @stride + @stride)
}

// Points from one end of the trail to the other, at this distance to the right of its line.
pub fn Trail.line(self, across: F64) -> List<Point> {
  (from, to) = @span()
  List.filled_by(41, i => @point_at(from + (to - from) * F64(i) / 40.0, across: across))
}
