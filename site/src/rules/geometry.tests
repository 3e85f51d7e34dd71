// This is the letter U, 30 across and 30 down, with a gap of 10 by 20.
fn letter_u() -> Outline {
  corners = [(0, 0), (10, 0), (10, 20), (20, 20), (20, 0), (30, 0), (30, 30), (0, 30)]
  Outline { corners: corners.map(((x, y)) => Point { x: F64(x), y: F64(y) }) }
}

test "an outline surrounds its inside, and not its notches" {
  (x, y) = (each(-2..32), each(-2..32))
  is_in_square = 0 <= x < 30 and 0 <= y < 30
  is_in_gap = 10 <= x < 20 and y < 20
  point = Point { x: F64(x) + 0.5, y: F64(y) + 0.5 }
  expect letter_u().surrounds(point) == (is_in_square and not is_in_gap)
}

test "a point that is level with a corner is judged like any other" {
  expect letter_u().surrounds(Point { x: 5.0, y: 20.0 })
  expect not letter_u().surrounds(Point { x: -5.0, y: 20.0 })
}

test "nearness is measured to the sides, and past their ends to the corners" {
  expect letter_u().passes_near(Point { x: -3.0, y: 15.0 }, 3.1)
  expect not letter_u().passes_near(Point { x: -3.0, y: 15.0 }, 2.9)
  expect letter_u().passes_near(Point { x: 33.0, y: 34.0 }, 5.1)
  expect not letter_u().passes_near(Point { x: 33.0, y: 34.0 }, 4.9)
}

test "bearings run clockwise from north" {
  expect toward(0.0).distance_to(Point { y: -1.0 }) < 0.001
  expect toward(90.0).distance_to(Point { x: 1.0 }) < 0.001
  expect Point { x: -2.0, y: 2.0 }.bearing().is_near(225.0, 0.001)
  expect turn_between(350.0, 10.0) == 20.0 and turn_between(10.0, 350.0) == -20.0
}
