// Judges a set of trails against a slab. Nothing here knows how the slab was made, so any set that
// explains it is as good as any other.
import ./geometry { Point }
import ./slab { Print, Slab }
import ./trail { Foot, Trail }

// A foot sits on a print if their middles are within this many centimeters.
pub const reach = 11.0

pub fn sits_on(foot: Foot, print: Print) -> Bool { foot.at.distance_to(print.at) <= reach }

// These four say what the brief asks of an answer.
pub spec fn claims(trail: Trail, print: Print) -> Bool {
  any foot in trail.feet() { sits_on(foot, print) }
}

spec fn is_accounted_for(foot: Foot, slab: Slab) -> Bool {
  (any print in slab.prints { sits_on(foot, print) }) or not slab.rock.is_bare(foot.at)
}

spec fn lacks_no_print(trail: Trail, slab: Slab) -> Bool {
  every foot in trail.feet() { is_accounted_for(foot, slab) }
}

pub spec fn explains(trails: [Trail], slab: Slab) -> Bool {
  (every print in slab.prints { trails.count(trail => claims(trail, print)) == 1 })
    and (every trail in trails { lacks_no_print(trail, slab) })
}

// What a foot has come down on. It's `missing` if that is bare rock with no print.
pub type Landing = on_print | hidden | missing

pub data Step { foot: Foot, landing: Landing }

// How one trail lies. `covers` says, for each of the slab's prints, whether the trail claims it.
pub data Fit { trail: Trail, steps: List<Step>, covers: List<Bool> }

fn landing_of(foot: Foot, slab: Slab) -> Landing {
  if slab.prints.any(print => sits_on(foot, print)) { return :on_print }
  if slab.rock.is_bare(foot.at) { :missing } else { :hidden }
}

pub fn fit(trail: Trail, slab: Slab) -> Fit {
  claim identical(result.trail, trail)
  claim result.covers.size == slab.prints.size
  claim every i, print in slab.prints { result.covers[i] == claims(trail, print) }
  claim (result.missing() == 0) == lacks_no_print(trail, slab)
  claim result.is_loose() == not lacks_no_print(trail, slab)

  feet = trail.feet()
  Fit {
    trail,
    steps: feet.map(foot => Step { foot, landing: landing_of(foot, slab) }),
    covers: slab.prints.map(print => feet.any(foot => sits_on(foot, print))),
  }
}

pub fn Fit.missing(self) -> Int { @steps.count(step => step.landing == :missing) }
pub fn Fit.claimed(self) -> Int { @covers.count(is_covered => is_covered) }

// A template is loose if it has a foot on bare rock, with no print under it.
pub fn Fit.is_loose(self) -> Bool { @missing() > 0 }

// It fits if it isn't loose, and isn't just lying in the river.
pub fn Fit.fits(self) -> Bool { not @is_loose() and @claimed() > 0 }

// `claimants` has the number of trails that claim each print.
pub type Survey { pub readonly fits: List<Fit>, pub readonly claimants: List<Int> }
  claim every each_fit in @fits { each_fit.covers.size == @claimants.size }

pub fn survey(trails: [Trail], slab: Slab) -> Survey {
  claim result.is_solved() == explains(trails, slab)
  claim identical(result.fits, trails.map(trail => fit(trail, slab)))
  claim result.claimants.size == slab.prints.size
  claim every i, print in slab.prints {
    result.claimants[i] == trails.count(trail => claims(trail, print))
  }

  fits = trails.map(trail => fit(trail, slab))
  claimants = List.filled_by(slab.prints.size, i => fits.count(each_fit => each_fit.covers[i]))
  Survey { fits, claimants }
}

pub fn Survey.is_solved(self) -> Bool {
  @claimants.all(count => count == 1) and @fits.all(each_fit => not each_fit.is_loose())
}

// A print's makers are the templates that claim it and aren't loose. So one that's only passing
// over a print doesn't undo the work that lies under it.
pub fn Survey.makers(self, print: Int) -> Int {
  require 0 <= print < @claimants.size
  claim never panics

  @fits.count(each_fit => each_fit.covers[print] and not each_fit.is_loose())
}

// Each print is free, explained or shared.
pub fn Survey.is_free(self, print: Int) -> Bool {
  require 0 <= print < @claimants.size
  claim never panics

  @makers(print) == 0
}

fn Survey.is_explained(self, print: Int) -> Bool { @makers(print) == 1 }
fn Survey.is_shared(self, print: Int) -> Bool { @makers(print) > 1 }

pub fn Survey.free(self) -> Int { @prints().count(print => @is_free(print)) }
pub fn Survey.explained(self) -> Int { @prints().count(print => @is_explained(print)) }

pub fn Survey.free_places(self, slab: Slab) -> List<Point> {
  @prints().filter(print => @is_free(print)).map(print => slab.prints[print].at)
}

// The number of one template's prints that are shared.
pub fn Survey.shared(self, one: Fit) -> Int {
  @prints().count(print => one.covers[print] and @is_shared(print))
}

fn Survey.prints(self) -> List<Int> { List.filled_by(@claimants.size, print => print) }

// Nobody is told that they've finished while a print is left over, or while two trails share one.
pub proof fn nothing_is_left_or_shared(trails: [Trail], slab: Slab, at: Int, a: Int, b: Int) {
  require survey(trails, slab).is_solved() and 0 <= at < slab.prints.size

  spec print = slab.prints[at]
  claim any trail in trails { claims(trail, print) }
  claim if 0 <= a < b < trails.size { not (claims(trails[a], print) and claims(trails[b], print)) }

  prove trails.count(trail => claims(trail, print)) == 1
}

// Claims say who made a print by these two, which don't rest on a survey.
pub spec fn makers_of(print: Print, trails: [Trail], slab: Slab) -> Int {
  trails.count(trail => claims(trail, print) and lacks_no_print(trail, slab))
}

pub spec fn is_free(print: Print, trails: [Trail], slab: Slab) -> Bool {
  makers_of(print, trails, slab) == 0
}

pub proof fn makers_are_counted(trails: [Trail], slab: Slab, at: Int) {
  require 0 <= at < slab.prints.size
  claim survey(trails, slab).makers(at) == makers_of(slab.prints[at], trails, slab)
  claim survey(trails, slab).is_free(at) == is_free(slab.prints[at], trails, slab)
}

// The tally counts the prints that have just one maker, so it's full on a slab that is solved.
pub proof fn tally_is_true(trails: [Trail], slab: Slab) {
  spec tally = survey(trails, slab).explained()
  claim tally == slab.prints.count(print => makers_of(print, trails, slab) == 1)
  claim if explains(trails, slab) { tally == slab.prints.size }

  prove every i, print in slab.prints {
    survey(trails, slab).makers(i) == makers_of(print, trails, slab)
  } by {
    makers_are_counted(trails, slab, i)
  }
}

// A place is offered for settling on only if a free print is there.
pub proof fn free_places_are_true(trails: [Trail], slab: Slab) {
  claim every place in survey(trails, slab).free_places(slab) {
    any print in slab.prints { identical(print.at, place) and is_free(print, trails, slab) }
  }

  prove every i, print in slab.prints {
    survey(trails, slab).makers(i) == makers_of(print, trails, slab)
  } by {
    makers_are_counted(trails, slab, i)
  }
}
