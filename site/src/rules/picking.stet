// Finds the print that the player means. Each answer is a place in the slab's list of prints.
import ./geometry { Point }
import ./slab { Slab }

// This is in centimeters, whatever the zoom.
const tap_reach = 40.0

pub fn print_near(at: Point, slab: Slab) -> Int? {
  nearest_of(at, slab, print => print.distance_to(at) <= tap_reach)
}

fn nearest_of(to: Point, slab: Slab, is_wanted: fn(Point) -> Bool) -> Int? {
  List
    .filled_by(slab.prints.size, i => i)
    .filter(i => is_wanted(slab.prints[i].at))
    .min_by(i => slab.prints[i].at.distance_to(to))
}
