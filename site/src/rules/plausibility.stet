// What makes a trail worth proposing, for settling and for threading alike. None of it is part of
// the verdict.
import ./geometry { Point, toward }
import ./slab { Print, Slab }
import ./survey { claims, fit }
import ./trail { Trail }

// Fewer prints than this will fit almost anything.
const fewest_prints_to_trust = 4

// Each print of the trail's that has toes counts for as much as they point the trail's way.
pub spec fn pull_of_toes(trail: Trail, prints: [Print]) -> F64 {
  prints
    .filter(print => claims(trail, print) and print.wear != :hollow)
    .sum(print => toward(print.heading).dot(toward(trail.heading)))
}

pub spec fn claims_only(free: [Point], trail: Trail, slab: Slab) -> Bool {
  every print in slab.prints { not claims(trail, print) or free.has(print.at) }
}

pub fn follows_toes(trail: Trail, slab: Slab) -> Bool {
  claim result == (pull_of_toes(trail, slab.prints) >= 0.0)

  covers = fit(trail, slab).covers
  var agreement = 0.0
  for i, print in slab.prints {
    invariant identical(agreement, pull_of_toes(trail, slab.prints[..i]))

    if covers[i] and print.wear != :hollow {
      agreement += toward(print.heading).dot(toward(trail.heading))
    }
  }

  agreement >= 0.0
}

// The trail isn't loose, claims only free prints, and claims enough of them to be trusted.
pub fn fits_free_prints(trail: Trail, slab: Slab, free: [Point]) -> Bool {
  found = fit(trail, slab)
  for i, print in slab.prints {
    if found.covers[i] and not free.has(print.at) { return false }
  }

  not found.is_loose() and found.claimed() >= fewest_prints_to_trust
}
