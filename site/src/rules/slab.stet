// The rock, and the prints that are on it.
import ./animals { Animal, Limb, Side }
import ./geometry { Outline, Point }

// A clear print shows its toes, a worn one only its size and its line, and a hollow just its place.
pub type Wear = clear | worn | hollow

// Only `at` counts toward an answer. The rest is how the print looks, which is a clue.
pub data Print { at: Point, heading: F64, animal: Animal, side: Side, limb: Limb, wear: Wear }

// The river hides everything outside `shore`.
pub data Rock { shore: Outline, pools: List<Outline> = [], breaks: List<Outline> = [] }

pub data Slab { rock: Rock, prints: List<Print> }

// Whether a print here would show.
pub fn Rock.is_bare(self, point: Point) -> Bool {
  claim result
    == (@shore.surrounds(point)
      and (every pool in @pools { not pool.surrounds(point) })
      and (every gap in @breaks { not gap.surrounds(point) }))

  @shore.surrounds(point)
    and not @pools.any(pool => pool.surrounds(point))
    and not @breaks.any(gap => gap.surrounds(point))
}

pub fn Rock.has_edge_near(self, point: Point, distance: F64) -> Bool {
  @shore.passes_near(point, distance)
    or @pools.any(pool => pool.passes_near(point, distance))
    or @breaks.any(gap => gap.passes_near(point, distance))
}
