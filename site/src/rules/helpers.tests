import ./animals { Animal }
import ./geometry { Outline, Point, scene_height, scene_width }
import ./slab { Print, Rock, Slab }
import ./trail { Trail, sharpest_bend }

// Generated floats are mostly extreme, so tests generate these, which spread over every trail.
pub data AnyTrail { animal: Animal, x: u8, y: u8, heading: u8, stride: u8, bend: u8 }

pub fn AnyTrail.trail(self) -> Trail {
  Trail(
    @animal,
    Point { x: between(0.0, scene_width, @x), y: between(0.0, scene_height, @y) },
    between(0.0, 360.0, @heading),
    between(@animal.shortest, @animal.longest, @stride),
    between(-sharpest_bend, sharpest_bend, @bend),
  )
}

fn between(low: F64, high: F64, share: u8) -> F64 { low + (high - low) * F64(share) / 255.0 }

pub fn point(x: F64, y: F64) -> Point { Point { x, y } }

pub fn is_at(actual: Point, x: F64, y: F64) -> Bool { actual.distance_to(point(x, y)) < 0.1 }

pub fn box(left: F64, top: F64, right: F64, bottom: F64) -> Outline {
  Outline {
    corners: [point(left, top), point(right, top), point(right, bottom), point(left, bottom)],
  }
}

pub fn hollow(x: F64, y: F64) -> Print {
  Print {
    at: point(x, y),
    heading: 90.0,
    animal: :allosaur,
    side: :left,
    limb: :hind,
    wear: :hollow,
  }
}

// An allosaur has walked east over a small slab, and left six prints.
pub fn small_slab() -> Slab {
  left_feet = [350.0, 550.0, 750.0].map(x => hollow(x, 389.0))
  right_feet = [450.0, 650.0, 850.0].map(x => hollow(x, 411.0))
  Slab { rock: Rock { shore: box(300.0, 200.0, 900.0, 600.0) }, prints: left_feet + right_feet }
}

pub fn allosaur(x: F64 = 600.0, y: F64 = 400.0, heading: F64 = 90.0, stride: F64 = 200.0) -> Trail {
  Trail(:allosaur, point(x, y), heading, stride, 0.0)
}
