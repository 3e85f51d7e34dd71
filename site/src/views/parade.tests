import test_tabs { css, open_blank_tab, open_tab, wait }
import ../rules/helpers { point }
import ../rules/puzzle { Puzzle }
import ../testing/near_misses { Attempt }
import ../testing/player { drag, press_at, solve, trace_trail }
import ../testing/reading { expect_tally, place_of }
import ../testing/tabs { put_on_slab }

with test_tabs

test "the animals walk only once the last trail is found, and the notebook says who they were" {
  tab = open_tab("/")
  trace_trail(tab, Puzzle(1).answer[0])
  expect tab.count(css(".ghost-animal")) == 0
  trace_trail(tab, Puzzle(1).answer[1])
  expect tab.count(css(".allosaur .ghost-animal")) == 1
    and tab.count(css(".iguanodon .ghost-animal")) == 1
  expect tab.count(css(".glow")) == 31
  expect_tally(tab, "31 of 31")
  expect tab.is_visible("2 animals crossed the riverbed")
  expect tab.texts(css(".findings small")) == [
    "Strode west at about 5 km/h, with a stride of 1.84 m.",
    "Ambled northeast at about 3 km/h, with a stride of 1.15 m.",
  ]
}

test "the animals walk, and night falls, for a right answer and for no near miss" {
  set_time_limit(120s)
  (number, animals) = each((1, 2), (3, 3), (7, 6))
  tab = open_tab("/?slab={number}")
  tab.set_frame_rate(4)
  for attempt in Attempt.all {
    trails = attempt.trails(number)
    put_on_slab(tab, number, trails)
    parts = [".ghost-animal", ".findings li", ".night", ".dusk", ".template"]
    expected = if attempt.is_right {
      [animals, animals, 1, 1, 0]
    } else {
      [0, 0, 0, 0, trails.size]
    }

    expect (attempt, parts.map(part => tab.count(css(part)))) == (attempt, expected)

    // With a template in hand, it's the advice that gives the verdict.
    tab.press("n")
    expect tab.count(css(".ghost-animal")) == 0
    says_solved = tab.has_text(css(".advice"), "Every print belongs to one trail")
    expect (attempt, says_solved) == (attempt, attempt.is_right)
  }
}

test "an animal walks the way that its toes point, lighting its prints, until it's paused" {
  tab = open_tab("/")
  tab.set_frame_rate(10)
  solve(tab, 1)
  paw = ".allosaur .paw:nth-child(2)"
  start = place_of(tab, paw)
  expect tab.count(css(".allosaur .lit")) == 0
  wait(4s)
  tab.click("Pause")
  later = place_of(tab, paw)
  expect later.x < start.x - 350.0 and later.y < start.y - 120.0
  expect tab.count(css(".allosaur .lit")) == 5
  wait(2s)
  expect place_of(tab, paw) == later
  tab.click("Walk on")
  wait(2s)
  expect place_of(tab, paw).x < later.x
}

test "all six animals walk, each on its own prints" {
  set_time_limit(120s)
  tab = open_tab("/?slab=7")
  tab.set_frame_rate(10)
  puzzle = Puzzle(7)
  put_on_slab(tab, 7, puzzle.answer)
  groups = puzzle.answer.map(trail => "#parade .{trail.animal.name}")
  lit_at_first = groups.map(group => tab.count(css("{group} .lit")))
  wait(4s)
  tab.click("Pause")
  for i, group in groups {
    prints = puzzle.slab.prints.filter(print => print.animal == puzzle.answer[i].animal)
    expect tab.count(css("{group} .lit")) > lit_at_first[i]
    expect tab.count(css("{group} .glow")) == prints.size
    for n, print in prints {
      expect place_of(tab, "{group} .glow:nth-child({n + 1})").distance_to(print.at) < 2.6
    }

    for n in 1..=tab.count(css("{group} .planted")) {
      paw = place_of(tab, "{group} :nth-child({n} of .planted)")
      expect prints.any(print => print.at.distance_to(paw) < 2.6)
        or not puzzle.slab.rock.is_bare(paw)
    }
  }

  expect tab.count(css(".planted")) > 0
}

test "the templates can be looked at again, and the rock brings the animals back" {
  tab = open_tab("/")
  solve(tab, 1)
  tab.click("Show templates")
  expect tab.count(css(".template")) == 2 and tab.count(css(".ghost-animal")) == 0
  expect tab.has_text(css(".advice"), "Press the rock")
  press_at(tab, point(600.0, 150.0))
  expect tab.count(css(".ghost-animal")) == 2
}

test "an answer other than the slab's own is accepted, and the animals walk it as it was given" {
  tab = open_tab("/")
  solve(tab, 1)
  tab.click("Show templates")
  tab.click("Turn around")
  press_at(tab, point(600.0, 150.0))
  expect tab.texts(css(".findings small"))[0].starts_with("Strode east")
}

test "a spare template holds the animals back until it's lifted" {
  tab = open_tab("/")
  tab.click("Lay Hopper template")
  drag(tab, point(500.0, 400.0), point(500.0, 150.0))
  solve(tab, 1)
  expect tab.count(css(".ghost-animal")) == 0 and tab.has_text(css(".advice"), "a spare template")
  tab.click("Lift template 1")
  expect tab.count(css(".ghost-animal")) == 2
}

test "a template that lies in the river is no obstacle, and is not counted as an animal" {
  tab = open_tab("/")
  tab.click("Lay Hopper template")
  drag(tab, point(500.0, 400.0), point(500.0, 0.0))
  solve(tab, 1)
  expect tab.texts(css(".findings strong")) == ["Allosaur", "Iguanodon"]
}

test "the animals stand still for someone who has asked for less motion" {
  tab = open_blank_tab()
  tab.set_reduced_motion(true)
  tab.visit("/")
  solve(tab, 1)
  start = place_of(tab, ".allosaur .paw:nth-child(2)")
  wait(1s)
  expect tab.is_visible("Walk on") and place_of(tab, ".allosaur .paw:nth-child(2)") == start
}
