import test_tabs { css, open_tab, wait }
import ./rules/animals { Animal }
import ./rules/helpers { point }
import ./rules/picking { print_near, print_toward }
import ./rules/puzzle { Puzzle }
import ./rules/slab { Slab }
import ./rules/trail { Trail }
import ./testing/player { board, hold, lay_by_hint, press_times }
import ./testing/reading { expect_chalk, expect_tally, holds_chalk, is_drawn_at, place_of, save_of }
import ./testing/tabs { open_page, put_on_slab }

with test_tabs

test "the keys slide, turn, stretch and bend the template in hand" {
  tab = open_tab("/")
  tab.click("Lay Allosaur template")
  press_times(tab, "up", 10)
  press_times(tab, "left", 2)
  expect is_drawn_at(tab, ".bow", 588.0, 340.0)
  press_times(tab, "q", 4)
  press_times(tab, "w", 20)
  press_times(tab, "d", 3)
  expect tab.texts(css(".reading")) == ["84° east", "2.10 m", "1.5°/m right"]
  tab.press("delete")
  expect tab.count(css(".template")) == 0
  tab.press("ctrl+z")
  tab.press("n")
  expect is_drawn_at(tab, ".bow", 588.0, 340.0)
}

test "the keys turn, stretch and bend it the other way too, and Backspace lifts it" {
  tab = open_page(size: (1280, 720))
  tab.click("Lay Allosaur template")
  press_times(tab, "e", 2)
  press_times(tab, "s", 3)
  press_times(tab, "a", 2)
  expect tab.texts(css(".reading")) == ["93° east", "1.74 m", "1.0°/m left"]
  tab.press("backspace")
  expect tab.count(css(".template")) == 0
  tab.click("Undo")
  tab.press("n")
  expect tab.texts(css(".reading")) == ["93° east", "1.74 m", "1.0°/m left"]
}

test "the keys turn a template around, undo that and redo it" {
  tab = open_tab("/")
  tab.click("Lay Allosaur template")
  for (key, heading) in [
    ("t", "270° west"), ("ctrl+z", "90° east"), ("ctrl+shift+z", "270° west"),
    ("ctrl+z", "90° east"), ("ctrl+y", "270° west"),
  ] {
    tab.press(key)
    expect tab.texts(css(".reading"))[0] == heading
  }
}

test "steps toward a trail settle on it, and steps away from it get free" {
  tab = open_tab("/")
  lay_by_hint(tab)
  tab.press("n")
  press_times(tab, "up", 6)
  expect_tally(tab, "0 of 31")

  // From 36 centimeters off, the second step comes near enough.
  press_times(tab, "down", 2)
  expect_tally(tab, "12 of 31")
}

test "a backward sauropod that steps onto its trail turns to follow the toes" {
  (x, y, key) = each((527.0, 462.0, "up"), (545.0, 444.0, "left"), (509.0, 444.0, "right"))
  tab = open_tab("/?slab=2")
  put_on_slab(tab, 2, [Trail(:sauropod, point(x, y), 260.3, 226.0, 5.7)])
  tab.press("n")
  expect tab.has_text(css(".laid small"), "missing")
  tab.press(key)
  expect tab.has_text(css(".laid small"), "Fits") and tab.texts(css(".reading"))[0] == "83° east"
}

test "Escape abandons a drag, and other keys wait for its end" {
  tab = open_tab("/")
  tab.click("Lay Allosaur template")
  hold(tab, point(500.0, 400.0), point(500.0, 200.0))
  tab.press("x")
  expect is_drawn_at(tab, ".bow", 600.0, 200.0)
  tab.press("escape")
  tab.point_at(board(), 500.0, 150.0)
  tab.pointer_up()
  expect is_drawn_at(tab, ".bow", 600.0, 400.0)
}

test "a slider keeps its arrow keys" {
  tab = open_tab("/")
  tab.click("Lay Allosaur template")
  tab.press_in("Stride", "right")
  expect tab.value("Stride") == "181" and is_drawn_at(tab, ".bow", 600.0, 400.0)
}

test "holding the hint's key gives just one hint" {
  tab = open_tab("/")
  tab.key_down("h")
  tab.key_repeat("h")
  expect tab.count(css(".clue")) == 4 and tab.count(css(".template")) == 0
}

test "the help lists the keys, which do nothing while it's open" {
  tab = open_tab("/")
  tab.click("Lay Allosaur template")
  tab.click("How to play")
  tab.click(css("summary"))
  expect tab.has_text(css("dialog"), "Longer stride")
  tab.press("x")
  tab.press("escape")
  expect tab.count(css("dialog")) == 0 and tab.count(css(".template.chosen")) == 1
}

test "C takes up the chalk, and C, Escape or choosing a template puts it down" {
  tab = open_tab("/")
  tab.click("Lay Allosaur template")
  tab.key_down("c")
  tab.key_repeat("c")
  tab.key_up("c")
  expect holds_chalk(tab) and tab.count(css(".chosen")) == 0
  tab.press("space")
  expect tab.count(css(".cursor")) == 1
  tab.press(each("c", "escape", "n"))
  expect not holds_chalk(tab) and tab.count(css(".cursor")) == 0
}

test "Space and Enter chalk the print that the cursor is on, and still press a button" {
  key = each("space", "enter")
  tab = open_tab("/?slab=42")
  tab.press_in("Chalk", key)
  tab.press("left")
  expect_chalk(tab, [])
  tab.press(key)
  expect tab.count(css(".chalked")) == 1 and place_of(tab, ".chalked") == place_of(tab, ".cursor")
  tab.press_in("Rub out", key)
  expect_chalk(tab, [])
  tab.press("right")
  tab.press(key)
  expect tab.count(css(".chalked")) == 1
}

const arrows = [("up", 0.0), ("right", 90.0), ("down", 180.0), ("left", 270.0)]

// The fewest arrows that lead to a print that isn't done, and that print.
fn way_on(slab: Slab, from: Int, done: [Int]) -> (List<Text>, Int) {
  var ways = Deque<(List<Text>, Int)>(), seen = Set.of([from])
  ways.push_back(([], from))
  loop {
    (keys, at) = ways.pop_front() else panic("a print is out of reach")
    if not done.has(at) { return (keys, at) }
    for (key, bearing) in arrows {
      next = print_toward(bearing, slab.prints[at].at, slab) else continue
      if not seen.has(next) { ways.push_back((keys + ["{key}"], next)) }
      seen.add(next)
    }
  }
}

test "all 97 prints of slab 7 can be chalked with the keyboard alone, and each card is then refused" {
  set_time_limit(300s)
  slab = Puzzle(7).slab
  tab = open_tab("/?slab=7")
  tab.press("c")
  tab.press("up")
  var at = print_near(place_of(tab, ".cursor"), slab) else panic("the cursor is on no print")
  var done = List<Int>()
  for _ in 0..97 {
    (keys, next) = way_on(slab, at, done)
    for key in keys { tab.press(key) }
    tab.press("space")
    at = next
    done.push(next)
  }

  expect tab.texts(css("#chalked")) == ["97 prints chalked"] and tab.count(css(".chalked")) == 97
  before = save_of(tab)
  for animal in Animal.all {
    tab.press_in("Lay {animal.title} template", "enter")
    expect tab.texts(css(".refusal"))
      == ["The {animal.title.lower_ascii()} can't be laid through these 97 prints."]
  }

  expect tab.texts(css("#chalked")) == ["97 prints chalked"] and tab.count(css(".template")) == 0
  expect save_of(tab) == before
}

test "the cursor goes the way of the arrow, and stays in sight on a slab that's zoomed" {
  set_time_limit(120s)
  (width, height) = each((1280, 720), (390, 800))
  tab = open_page(slab: 7, size: (width, height))
  tab.press("c")
  tab.press("space")
  before = tab.bounding_box(css(".cursor"))
  tab.press("down")
  after = tab.bounding_box(css(".cursor"))
  expect after.y - before.y >= (after.x - before.x).abs() and after != before

  for _ in 0..2 { tab.click("Zoom in") }
  for key in ["left", "up", "right", "down"] {
    press_times(tab, key, 8)
    wait(1s)
    expect tab.bounding_box(css(".cursor")).overlaps(tab.bounding_box(css(".zoomable-frame")))
  }
}

test "taking up the chalk doesn't move a slab that's zoomed and panned" {
  tab = open_tab("/?slab=7")
  for _ in 0..2 { tab.click("Zoom in") }
  hold(tab, point(600.0, 400.0), point(520.0, 350.0))
  tab.pointer_up()
  wait(5s)
  before = tab.bounding_box(css(".scenery"))
  tab.click("Chalk")
  wait(1s)
  expect tab.bounding_box(css(".scenery")) == before
}
