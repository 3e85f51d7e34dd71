// An animal partway along its trail.
import math { tau }
import ../rules/animals { Footfall }
import ../rules/geometry { Point, toward }
import ../rules/survey { Fit }
import ../rules/trail { Foot, Trail }
import ./anatomy { Anatomy, Place, anatomy }

// The speed in centimeters a second, by R. McNeill Alexander's formula for fossil trails.
pub fn speed(trail: Trail) -> F64 {
  (stride, hip) = (trail.stride / 100.0, trail.animal.hip / 100.0)
  100.0 * 0.25 * (9.81).sqrt() * stride.pow(1.67) * hip.pow(-1.17)
}

// `distance` is how far the hips are past the middle of the trail.
pub data Walker { trail: Trail, build: Anatomy, distance: F64 }

// An animal starts with its head over its first print. Once its tail is out of sight, it comes
// round again.
pub fn walker_after(fit: Fit, seconds: F64) -> Walker {
  build = anatomy(fit.trail.animal)
  (enters, leaves) = fit.trail.span()
  (from, to) = (enters - build.snout(), leaves - build.tail())
  first_print = fit.steps.first_where(step => step.landing == :on_print)?.foot.distance else enters
  distance = first_print - 0.6 * build.snout() + seconds * speed(fit.trail)
  Walker { trail: fit.trail, build, distance: from + (distance - from).floor_mod(to - from) }
}

pub fn Walker.has_trodden(self, foot: Foot) -> Bool {
  foot.distance < @distance + @root(foot.footfall)
}

// Where a place on the body is now. A wave runs down the backbone, and grows toward each end.
pub fn Walker.point(self, place: Place) -> Point {
  (ahead, out) = place
  phase = tau * @distance / @trail.stride
  looseness = if ahead < 0.0 { ahead / @build.tail() } else { 0.5 * ahead / @build.snout() }
  swing = @build.sway * (0.06 + looseness * looseness) * (phase + ahead / 130.0).sin()
  @trail.point_at(@distance - @build.lurch * phase.sin() + ahead, across: out + swing)
}

pub fn Walker.points(self, places: [Place], side: F64) -> List<Point> {
  places.map(((ahead, out)) => @point((ahead, out * side)))
}

pub fn Walker.outline(self) -> List<Point> {
  @points(@build.profile, 1.0) + @points(@build.profile, -1.0).reversed()
}

pub fn Walker.backbone(self) -> List<Point> { @points(@build.profile[3..], 0.0) }

// Each rib runs from one flank, forward over the backbone, to the other.
pub fn Walker.ribs(self) -> List<List<Point>> {
  girth = @build.profile.map(place => place.1).max() else 0.0
  [0.25, 0.4, 0.55, 0.7, 0.85].map(share => {
    ahead = share * @build.shoulder
    out = girth * (0.78 - 1.6 * (share - 0.48).powi(2))
    @points([(ahead - 0.35 * out, -out), (ahead + 0.4 * out, 0.0), (ahead - 0.35 * out, out)], 1.0)
  })
}

pub data Leg {
  footfall: Footfall,
  outline: List<Point>,
  foot: Point,
  heading: F64,
  is_planted: Bool,
}

pub fn Walker.legs(self) -> List<Leg> { @trail.animal.rhythm().map(footfall => @leg(footfall)) }

// How far ahead of the hips a leg joins the body.
fn Walker.root(self, footfall: Footfall) -> F64 {
  if footfall.limb == :fore { @build.shoulder } else { 0.0 }
}

// A foot rests on its print while the body passes over, and then swings to the next.
fn Walker.leg(self, footfall: Footfall) -> Leg {
  strides = (@distance + @root(footfall)) / @trail.stride - footfall.along + @build.planted / 2.0
  swung = max(0.0, strides.floor_mod(1.0) - @build.planted) / (1.0 - @build.planted)
  eased = swung * swung * (3.0 - 2.0 * swung)
  along = (strides.floor() + eased + footfall.along) * @trail.stride
  outward = footfall.out + 0.5 * @build.thigh * (swung * tau / 2.0).sin()
  foot = @trail.point_at(along, across: footfall.side.sign() * outward)
  Leg {
    footfall,
    outline: @limb(footfall, foot),
    foot,
    heading: @trail.heading_at(along),
    is_planted: swung == 0.0,
  }
}

// A knee sticks out and forward, and an elbow out and back.
fn Walker.limb(self, footfall: Footfall, foot: Point) -> List<Point> {
  thigh = @build.thigh * (if footfall.limb == :fore { 0.8 } else { 1.0 })
  side = footfall.side.sign()
  joint = @point((@root(footfall), side * 1.2 * thigh))
  bearing =
    @trail.heading_at(@distance) + side * (if footfall.limb == :fore { 120.0 } else { 60.0 })
  knee = (joint + foot) * 0.5 + toward(bearing) * (0.6 * thigh + 0.3 * footfall.out)
  tapered([(joint, thigh), (knee, 0.75 * thigh), (foot, 0.3 * thigh)])
}

// The outline of a chain of joints, each of which has its own radius.
fn tapered(joints: [(Point, F64)]) -> List<Point> {
  var right = List<Point>(), left = List<Point>()
  for i, (joint, radius) in joints {
    bearing = (joints[min(i + 1, joints.size - 1)].0 - joints[max(i - 1, 0)].0).bearing()
    slant = if i == 0 { 135.0 } else { 90.0 }
    right.push(joint + toward(bearing + slant) * (1.3 * radius))
    left.push(joint + toward(bearing - slant) * (1.3 * radius))
  }

  right + left.reversed()
}
