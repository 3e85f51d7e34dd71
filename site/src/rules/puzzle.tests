import ./recipes { last_slab, named_slabs }

fn check_slab(number: SlabNumber) {
  puzzle = Puzzle(number)
  prints = puzzle.slab.prints
  expect puzzle.answer.map(trail => trail.animal) == recipe(number).animals
  expect survey(puzzle.answer, puzzle.slab).fits.all(fit => fit.claimed() >= 7)
  for i, print in prints {
    expect puzzle.slab.rock.is_bare(print.at) and print.at.is_in_scene()
    expect prints[..i].all(other => other.at.distance_to(print.at) > 22.0)
  }
}

test "every slab can be made, and has its animals and prints that can be told apart" {
  set_time_limit(300s)
  for number in 1..=last_slab { check_slab(number) }
}

// Saved templates and shared addresses both rely on a slab's number always giving the same slab.
test "the slabs haven't changed" {
  expect [1, 2, 7, 8, 12].map(number => Puzzle(number).slab.prints.size) == [31, 48, 97, 63, 74]
  expect Puzzle(1).answer[0].heading.is_near(290.161, 0.001)
}

test "the first slab is all clear, and the last named one is all hollows" {
  expect Puzzle(1).slab.prints.all(print => print.wear == :clear)
  expect Puzzle(named_slabs).slab.prints.all(print => print.wear == :hollow)
}
