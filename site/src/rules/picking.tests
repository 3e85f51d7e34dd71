import ./helpers { point, small_slab }
import ./puzzle { Puzzle }
import ./recipes { last_slab }

test "a tap reaches 40 centimeters, and picks the nearer of two prints" {
  expect print_near(point(350.0, 349.0), small_slab()) == 0
  expect print_near(point(350.0, 348.9), small_slab()) is none
  slab = Puzzle(42).slab
  for (y, nearer) in [(372.0, 360.0), (375.0, 386.0)] {
    print = print_near(point(643.0, y), slab) else panic("it picked nothing")
    expect slab.prints[print].at.y.is_near(nearer, 0.5)
  }
}

fn count_reached(steps: [(Int, Int)]) -> Int {
  var reached = Set.of([0]), before = 0
  while reached.size > before {
    before = reached.size
    for (from, to) in steps {
      if reached.has(from) { reached.add(to) }
    }
  }

  reached.size
}

test "on every slab, the arrows lead from any print to any other" {
  set_time_limit(300s)
  for number in 1..=last_slab {
    slab = Puzzle(number).slab
    var steps = List<(Int, Int)>()
    for from, print in slab.prints {
      for bearing in [0.0, 90.0, 180.0, 270.0] {
        steps.push((from, print_toward(bearing, print.at, slab) else continue))
      }
    }

    // The first print leads to them all, and they all lead to the first.
    expect count_reached(steps) == slab.prints.size
    expect count_reached(steps.map(((from, to)) => (to, from))) == slab.prints.size
  }
}
