// What the player has put on a slab: templates, and chalk on the prints that may belong together.
import ./slab { Slab }
import ./survey { makers_of, survey }
import ./trail { Trail }

// `chalk` has places in the slab's list of prints.
pub data Layout { trails: List<Trail> = [], chalk: List<Int> = [] }

pub fn Layout.is_empty(self) -> Bool { @trails.is_empty() and @chalk.is_empty() }

// Chalks a print, or rubs it clean.
pub fn Layout.toggled(self, print: Int) -> Layout {
  claim identical(result.trails, @trails)
  claim every other: Int {
    result.chalk.has(other) == (@chalk.has(other) != (other == print))
  }

  chalk = if @chalk.has(print) { @chalk.filter(other => other != print) } else { @chalk + [print] }
  Layout { trails: @trails, chalk }
}

// Rubs the chalk off each print that has a maker, and off any that the slab doesn't have.
pub fn Layout.tidied(self, slab: Slab) -> Layout {
  claim identical(result.trails, @trails)
  claim every print in result.chalk {
    0 <= print < slab.prints.size
      and @chalk.has(print)
      and makers_of(slab.prints[print], @trails, slab) == 0
  }

  // No other chalk is lost, and no print is counted twice.
  claim every i, print in slab.prints {
    if @chalk.has(i) and makers_of(print, @trails, slab) == 0 { result.chalk.has(i) }
  }

  claim every i in 1..result.chalk.size { result.chalk[i - 1] < result.chalk[i] }

  found = survey(@trails, slab)
  var chalk = List<Int>()
  for print in 0..slab.prints.size {
    if @chalk.has(print) and found.makers(print) == 0 { chalk.push(print) }
  }

  Layout { trails: @trails, chalk }
}
