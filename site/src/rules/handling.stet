// The ways to move a template. Each goes through `Trail.new`, so each stops at the limits.
import ./animals { Animal }
import ./geometry { Point, nearest_within, scene_height, scene_width, toward, turn_between }
import ./survey { reach }
import ./trail { Foot, Trail }

// A template comes from the tray straight, and heading east.
pub fn new_template(animal: Animal, middle: Point) -> Trail {
  Trail(animal, middle, 90.0, animal.usual_stride(), 0.0)
}

// A template has a ring on two of its feet. Pulling one swings and stretches it about the other.
pub type Ring = back | front

// The rings are on the last whole strides within this distance of the middle.
const ring_distance = 255.0

pub fn ring_foot(trail: Trail, ring: Ring) -> Foot {
  cycles = (ring_distance / trail.animal.usual_stride()).to_int_clamped(1, 9)
  rhythm = trail.animal.rhythm()
  match ring {
    :back => trail.foot(-cycles, rhythm[0])
    :front => trail.foot(cycles, rhythm[1])
  }
}

// A ring whose foot is out of sight waits at the edge of the scene, where it can still be reached.
pub fn ring_handle(trail: Trail, ring: Ring) -> Point {
  (foot, inset) = (ring_foot(trail, ring).at, 30.0)
  Point {
    x: foot.x.clamp(inset, scene_width - inset),
    y: foot.y.clamp(inset, scene_height - inset),
  }
}

// Amounts to add to each of a trail's numbers.
pub data Change { shift: Point = Point {}, turn: F64 = 0.0, stretch: F64 = 0.0, bend: F64 = 0.0 }
pub Change is vector

pub fn changed(trail: Trail, change: Change) -> Trail {
  claim result.animal == trail.animal

  Trail(
    trail.animal,
    trail.middle + change.shift,
    trail.heading + change.turn,
    trail.stride + change.stretch,
    trail.bend + change.bend,
  )
}

// The hind feet stay where they were, and the animal walks the other way.
pub fn turned_around(trail: Trail) -> Trail {
  Trail(trail.animal, trail.middle, trail.heading + 180.0, trail.stride, -trail.bend)
}

// A sauropod's fore feet are in line with its hind ones, so walking the other way it can cover the
// very same places, with each hind foot where a fore foot was.
pub fn turned_hind_for_fore(trail: Trail) -> Trail? {
  [hind, _, fore, _] = trail.animal.rhythm() else return none
  if fore.out != hind.out { return none }

  // The middle has to stay in the scene, and one stride is as good as another.
  lead = (fore.along - hind.along) * trail.stride
  distance = if trail.point_at(lead).is_in_scene() { lead } else { lead - trail.stride }
  Trail(
    trail.animal,
    trail.point_at(distance),
    trail.heading_at(distance) + 180.0,
    trail.stride,
    -trail.bend,
  )
}

// Brings one ring as near to `to` as the stride allows, while the other stays put.
pub fn pulled(trail: Trail, ring: Ring, to: Point) -> Trail {
  pin = if ring == :back { Ring.front } else { :back }
  strung(trail, pin, ring_foot(trail, pin).at, ring, to)
}

// Pulls a ring's foot from where it lies, even if the ring is waiting at the scene's edge. A free
// print draws it in, but by no more than it has been pulled, so a slight pull is never a jump.
pub fn pulled_by(trail: Trail, ring: Ring, shift: Point, free: [Point]) -> Trail {
  place = ring_foot(trail, ring).at + shift
  pulled(trail, ring, nearest_within(free, place, min(reach, shift.length())) else place)
}

// Pushes the middle sideways, as far as `by` goes in that direction, while both rings stay put.
pub fn bowed(trail: Trail, by: Point) -> Trail {
  (back, front) = (ring_foot(trail, :back).at, ring_foot(trail, :front).at)
  to_the_right = by.dot(toward(trail.heading + 90.0))

  // The middle of an arc is off its chord by an eighth of its curvature times its length squared.
  curvature = -8.0 * to_the_right / back.distance_to(front).powi(2)
  strung(
    changed(trail, Change { bend: curvature.to_degrees() * 100.0 }),
    :back,
    back,
    :front,
    front,
  )
}

fn strung(start: Trail, pin: Ring, pin_at: Point, ring: Ring, ring_at: Point) -> Trail {
  wanted = ring_at - pin_at
  var trail = start

  // Stretching an arc also curls it a little, so this closes in on the answer.
  for _ in 0..6 {
    growth = wanted.length() / between_rings(trail, pin, ring).length()
    trail = changed(trail, Change { stretch: trail.stride * (growth - 1.0) })
    turn = turn_between(between_rings(trail, pin, ring).bearing(), wanted.bearing())
    trail = changed(trail, Change { turn })
  }

  changed(trail, Change { shift: pin_at - ring_foot(trail, pin).at })
}

fn between_rings(trail: Trail, from: Ring, to: Ring) -> Point {
  ring_foot(trail, to).at - ring_foot(trail, from).at
}
