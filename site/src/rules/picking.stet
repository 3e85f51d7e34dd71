// Finds the print that the player means. Each answer is a place in the slab's list of prints.
import ./geometry { Point, toward }
import ./slab { Slab }

// This is in centimeters, whatever the zoom.
const tap_reach = 40.0

pub fn print_near(at: Point, slab: Slab) -> Int? {
  nearest_of(at, slab, print => print.distance_to(at) <= tap_reach)
}

// The nearest other print that lies within 45 degrees of a bearing. This goes by places alone,
// since the order of the list would give the trails away.
pub fn print_toward(bearing: F64, from: Point, slab: Slab) -> Int? {
  (ahead, aside) = (toward(bearing), toward(bearing + 90.0))
  nearest_of(
    from,
    slab,
    at => at != from and (at - from).dot(ahead) >= (at - from).dot(aside).abs(),
  )
}

pub fn nearest_print(to: Point, slab: Slab) -> Int? { nearest_of(to, slab, _ => true) }

fn nearest_of(to: Point, slab: Slab, is_wanted: fn(Point) -> Bool) -> Int? {
  List
    .filled_by(slab.prints.size, i => i)
    .filter(i => is_wanted(slab.prints[i].at))
    .min_by(i => slab.prints[i].at.distance_to(to))
}
