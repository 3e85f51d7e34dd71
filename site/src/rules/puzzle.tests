import fnv
import ./geometry { Outline }
import ./recipes { last_slab, named_slabs }

fn check_slab(number: SlabNumber) {
  puzzle = Puzzle(number)
  prints = puzzle.slab.prints
  expect puzzle.answer.map(trail => trail.animal) == recipe(number).animals
  expect survey(puzzle.answer, puzzle.slab).fits.all(fit => fit.claimed() >= 7)

  // Prints are drawn only inside the shore, and the page keeps its buttons off the scene.
  expect puzzle.slab.rock.shore.corners.all(corner => corner.is_in_scene())
  for i, print in prints {
    expect puzzle.slab.rock.is_bare(print.at) and print.at.is_in_scene()
    expect prints[..i].all(other => other.at.distance_to(print.at) > 22.0)
  }
}

test "every slab can be made, and has its animals and prints that can be told apart" {
  set_time_limit(300s)
  for number in 1..=last_slab { check_slab(number) }
}

// Saved templates and shared addresses both rely on a slab's number always giving the same slab.
test "the slabs haven't changed" {
  expect [1, 2, 7, 8, 12].map(number => Puzzle(number).slab.prints.size) == [31, 48, 97, 63, 74]
  expect Puzzle(1).answer[0].heading.is_near(290.161, 0.001)
}

// All that a player can see of a slab, and the trails that its hints give. Lengths and angles are
// rounded to hundredths, so that a sum may be worked out in another order.
fn description(puzzle: Puzzle) -> Text {
  rock = puzzle.slab.rock
  var lines: List<Text> = ["shore {corners(rock.shore)}"]
  for pool in rock.pools { lines.push("pool {corners(pool)}") }
  for gap in rock.breaks { lines.push("break {corners(gap)}") }
  for Print { at, heading, animal, side, limb, wear } in puzzle.slab.prints {
    lines.push("{place(at)} {rounded(heading)} {animal.name} {side.name} {limb.name} {wear.name}")
  }

  for trail in puzzle.answer {
    numbers = [trail.heading, trail.stride, trail.bend].map(rounded)
    lines.push("{trail.animal.name} {place(trail.middle)} {numbers.join(" ")}")
  }

  lines.join("\n")
}

fn corners(outline: Outline) -> Text { outline.corners.map(place).join(" ") }
fn place(point: Point) -> Text { "{rounded(point.x)},{rounded(point.y)}" }
fn rounded(number: F64) -> Text { "{(number * 100.0).round().to_int_clamped()}" }

// If this fails, people's saved templates no longer lie on their prints. Take the change back, or
// give the new slabs new numbers. The first rows are single slabs, to say which recipe has changed.
test "no print, outline or answer has moved on any slab" {
  set_time_limit(300s)
  (first, last, fingerprint) = each(
    (1, 1, "7521ff40846121d0"),
    (2, 2, "8f882f23c4366ce7"),
    (3, 3, "da690cb5e48b47d9"),
    (4, 4, "09f16b54640fdaef"),
    (5, 5, "e4b3a0ad2e16cb42"),
    (6, 6, "5a34fa53b3b40c17"),
    (7, 7, "88f668089b1e9b58"),
    (8, 8, "1abb40154128ad04"),
    (9, 99, "1f1346b8ab07b45b"),
    (100, 399, "28b2627db25736cf"),
    (400, 699, "3f23e0b0bb190d53"),
    (700, 999, "9d230c055f0422da"),
  )
  expect fingerprint_of(first, last) == fingerprint
}

fn fingerprint_of(first: SlabNumber, last: SlabNumber) -> Text {
  var all = ""
  for number in first..=last { all.add(description(Puzzle(number))) }
  fnv.hash_64(all).hex(16)
}

test "the first slab is all clear, and the last named one is all hollows" {
  expect Puzzle(1).slab.prints.all(print => print.wear == :clear)
  expect Puzzle(named_slabs).slab.prints.all(print => print.wear == :hollow)
}
