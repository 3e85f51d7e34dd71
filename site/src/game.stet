// The slab that is being played.
import ./rules/puzzle { Puzzle }
import ./rules/recipes { SlabNumber }

pub var number: SlabNumber = 7
pub live puzzle = Puzzle(@number)
