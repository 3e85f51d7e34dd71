import ./geometry { Point }
import ./handling { Change, changed, turned_around }
import ./recipes { recipe }

fn left_by(trails: [Trail], puzzle: Puzzle) -> List<Animal> {
  unfound(puzzle, survey(trails, puzzle.slab))
}

test "laying a slab's own trails takes their animals off the list, one by one" {
  set_time_limit(120s)
  for number in 1..=100 {
    puzzle = Puzzle(number)
    animals = recipe(number).animals
    for laid in 0..=animals.size {
      expect left_by(puzzle.answer[..laid], puzzle)[..] == animals[laid..]
    }
  }
}

test "a trail is found by a template that walks the other way, and by two only once" {
  puzzle = Puzzle(3)
  first = puzzle.answer[0]
  expect left_by([turned_around(first)], puzzle) == [Animal.iguanodon, :raptor]
  expect left_by([first, each(first, turned_around(first))], puzzle) == [Animal.iguanodon, :raptor]
}

test "a template that lacks prints finds nothing, though it's on some" {
  puzzle = Puzzle(1)
  loose = changed(puzzle.answer[0], Change { stretch: 6.0 })
  expect fit(loose, puzzle.slab).claimed() >= 4
  expect left_by([loose], puzzle) == [Animal.allosaur, :iguanodon]
}

test "a trail is still to find while its template fits but is one print short" {
  puzzle = Puzzle(7)
  short = Trail(:allosaur, Point { x: 664.668, y: 517.58 }, 143.425, 182.594, -1.03)
  expect fit(short, puzzle.slab).fits()
  expect left_by(puzzle.answer[..5] + [short], puzzle) == [Animal.allosaur]
}
