import ./animals { Animal }
import ./geometry { Point, scene_height, scene_width }
import ./trail { Trail, sharpest_bend }

// Generated floats are mostly extreme, so tests generate these, which spread over every trail.
pub data AnyTrail { animal: Animal, x: u8, y: u8, heading: u8, stride: u8, bend: u8 }

pub fn AnyTrail.trail(self) -> Trail {
  Trail(
    @animal,
    Point { x: between(0.0, scene_width, @x), y: between(0.0, scene_height, @y) },
    between(0.0, 360.0, @heading),
    between(@animal.shortest, @animal.longest, @stride),
    between(-sharpest_bend, sharpest_bend, @bend),
  )
}

fn between(low: F64, high: F64, share: u8) -> F64 { low + (high - low) * F64(share) / 255.0 }

pub fn point(x: F64, y: F64) -> Point { Point { x, y } }

pub fn is_at(actual: Point, x: F64, y: F64) -> Bool { actual.distance_to(point(x, y)) < 0.1 }
