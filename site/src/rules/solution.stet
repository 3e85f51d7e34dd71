// A finished answer. The views that show the animals take one of these, and only this file can make
// one, so they can't be drawn for a slab that isn't solved.
import ./slab { Print, Slab }
import ./survey { Fit, claims, explains, fit, survey }
import ./trail { Trail }

// `crossings` are the trails that the animals walk, which leaves out any that lie in the river.
pub type Solution {
  pub readonly slab: Slab,
  pub readonly trails: List<Trail>,
  pub readonly crossings: List<Fit>,
}
  claim explains(@trails, @slab)

  // The animals walk the player's own trails, with the steps that were judged.
  claim every crossing in @crossings {
    any trail in @trails { identical(crossing, fit(trail, @slab)) }
  }

  // Each print is trodden by just one animal, and no animal walks where it left no print.
  claim every print in @slab.prints { @crossings.count(fit => claims(fit.trail, print)) == 1 }
  claim every fit in @crossings {
    any print in @slab.prints { claims(fit.trail, print) }
  }

// The animals walk whenever the slab is solved and no template is in hand.
pub fn parade_of(trails: [Trail], slab: Slab, in_hand: Int?) -> Solution? {
  claim (result is not none) == (in_hand is none and explains(trails, slab))
  claim if result is some(solution) {
    identical(solution.slab, slab) and identical(solution.trails[..], trails)
  }

  if in_hand is not none { return none }
  found = survey(trails, slab)
  if not found.is_solved() { return none }
  crossings = found.fits.filter(fit => fit.fits())

  prove every i in 0..slab.prints.size { found.fits.count(fit => fit.covers[i]) == 1 }
  prove every i, print in slab.prints { crossings.count(fit => claims(fit.trail, print)) == 1 } by {
    river_takes_no_claim(found.fits, i, print)
  }

  Solution { slab, trails, crossings }
}

// A trail that claims a print isn't one of those in the river, so leaving those out loses no claim.
proof fn river_takes_no_claim(fits: [Fit], at: Int, print: Print) {
  require every fit in fits {
    0 <= at < fit.covers.size and fit.covers[at] == claims(fit.trail, print) and not fit.is_loose()
  }

  claim fits.filter(fit => fit.fits()).count(fit => claims(fit.trail, print))
    == fits.count(fit => fit.covers[at])

  if fits.size > 0 { river_takes_no_claim(fits[..fits.size - 1], at, print) }
}
