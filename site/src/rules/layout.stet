// What the player has put on a slab: templates, and chalk on the prints that may belong together.
import ./animals { Animal }
import ./slab { Slab }
import ./survey { claims, fit, is_free, makers_are_counted, survey }
import ./threading { count_claimed, threaded }
import ./trail { Trail }

// It takes this many chalked prints to lay a template through them.
pub const enough_chalk = 4

// `chalk` has places in the slab's list of prints.
pub data Layout { trails: List<Trail> = [], chalk: List<Int> = [] }

pub fn Layout.is_empty(self) -> Bool { @trails.is_empty() and @chalk.is_empty() }

// Chalks a print, or rubs it clean.
pub fn Layout.toggled(self, print: Int) -> Layout {
  claim identical(result.trails, @trails)
  claim every other: Int {
    result.chalk.has(other) == (@chalk.has(other) != (other == print))
  }

  chalk = if @chalk.has(print) { @chalk.filter(other => other != print) } else { @chalk + [print] }
  Layout { trails: @trails, chalk }
}

// Rubs the chalk off each print that has a maker, and off any that the slab doesn't have.
pub fn Layout.tidied(self, slab: Slab) -> Layout {
  claim identical(result.trails, @trails)
  claim every print in result.chalk {
    0 <= print < slab.prints.size
      and @chalk.has(print)
      and is_free(slab.prints[print], @trails, slab)
  }

  // No other chalk is lost, and no print is counted twice.
  claim every i, print in slab.prints {
    if @chalk.has(i) and is_free(print, @trails, slab) { result.chalk.has(i) }
  }

  claim every i in 1..result.chalk.size { result.chalk[i - 1] < result.chalk[i] }

  found = survey(@trails, slab)
  prove every i, print in slab.prints { found.is_free(i) == is_free(print, @trails, slab) } by {
    makers_are_counted(@trails, slab, i)
  }

  var chalk = List<Int>()
  for print in 0..slab.prints.size {
    if @chalk.has(print) and found.is_free(print) { chalk.push(print) }
  }

  Layout { trails: @trails, chalk }
}

// Lays a template with a foot on every chalked print, in the place of any earlier try at them. This
// is none if the animal can't be laid there.
pub fn Layout.laid_through_chalk(self, animal: Animal, slab: Slab) -> Layout? {
  require @chalk.size >= enough_chalk and (every print in @chalk { 0 <= print < slab.prints.size })

  spec marked = @chalk.map(print => slab.prints[print])
  spec others = @trails.filter(trail => marked.count(print => claims(trail, print)) < 4)
  claim if result is some(next) {
    next.trails.last() is some(laid)
      and laid.animal == animal
      and (every print in @chalk { claims(laid, slab.prints[print]) })
      and identical(next.trails[..], others + [laid])
      and identical(next.chalk, @chalk)
  }

  // A trail that has been found is never lifted for a try.
  claim if result is some(next) and (every print in marked { is_free(print, @trails, slab) }) {
    every trail in @trails {
      fit(trail, slab).is_loose() or (any kept in next.trails { identical(kept, trail) })
    }
  }

  chalked = @chalk.map(print => slab.prints[print])

  // A template that claims a free print would be its maker, unless it's loose.
  prove every trail in @trails {
    every print in chalked {
      if claims(trail, print) and is_free(print, @trails, slab) { fit(trail, slab).is_loose() }
    }
  }

  laid = try threaded(animal, chalked, slab, survey(@trails, slab).free_places(slab))
  trails = @trails.filter(trail => count_claimed(trail, chalked) < enough_chalk)
  Layout { trails: trails + [laid], chalk: @chalk }
}
