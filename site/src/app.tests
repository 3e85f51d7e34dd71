import test_tabs { css, open_tab, wait }
import ./rules/helpers { point }
import ./rules/puzzle { Puzzle }
import ./testing/player { board, carry_card, drag, hold, lay_by_hint, press_at, trace_trail }
import ./testing/reading { is_drawn_at, place_of, save_of }
import ./testing/tabs { put_on_slab }
import ./views/soles { sole }

with test_tabs

test "every print is drawn in its place, and shows its maker and its way unless it's a hollow" {
  tab = open_tab("/?slab=6")
  prints = Puzzle(6).slab.prints
  expect tab.count(css(".print")) == prints.size
  for i, print in prints {
    drawn = ".print.{print.wear.name}:nth-child({i + 1})"
    expect is_drawn_at(tab, drawn, print.at.x, print.at.y)
    if print.wear == :hollow { continue }
    expect tab.attribute(css(drawn), "d") == sole(print.maker, print.limb)
    transform = tab.attribute(css(drawn), "transform") else ""
    expect transform.contains("rotate({print.heading.to_fixed(1)})")
    expect transform.contains("scale(-") == (print.side == :left)
  }
}

test "a template's feet are drawn in its animal's rhythm, and are dotted in the river" {
  tab = open_tab("/")
  tab.click("Lay Sauropod template")
  drag(tab, point(500.0, 400.0), point(500.0, 60.0))
  feet = List.filled_by(tab.count(css(".foot")), i => ".foot:nth-of-type({i + 3})")

  // At a stride of 210, these are the four feet of the middle stride. The left ones are in the
  // water.
  for (x, y, landing) in [
    (547.5, 22.0, "hidden"), (652.5, 98.0, "missing"), (591.6, 22.0, "hidden"),
    (696.6, 98.0, "missing"),
  ] {
    foot = feet.first_where(foot => is_drawn_at(tab, foot, x, y)) else panic("no foot at {x}, {y}")
    expect tab.count(css("{foot}.{landing}")) == 1
  }
}

test "a template is slid by its film, swung by a ring and bent by its middle" {
  tab = open_tab("/")
  tab.click("Lay Allosaur template")
  expect is_drawn_at(tab, ".ring.back", 375.0, 389.0)
    and is_drawn_at(tab, ".ring.front", 825.0, 411.0)

  expect tab.texts(css(".ring.back text")) == ["L"] and tab.texts(css(".ring.front text")) == ["R"]

  drag(tab, point(500.0, 400.0), point(480.0, 200.0))
  expect is_drawn_at(tab, ".ring.back", 355.0, 189.0)
    and is_drawn_at(tab, ".ring.front", 805.0, 211.0)

  drag(tab, point(805.0, 211.0), point(855.0, 189.0))
  expect is_drawn_at(tab, ".ring.back", 355.0, 189.0)
    and is_drawn_at(tab, ".ring.front", 855.0, 189.0)

  drag(tab, point(605.0, 189.0), point(605.0, 169.0))
  expect is_drawn_at(tab, ".bow", 604.0, 169.0)
  expect is_drawn_at(tab, ".ring.back", 355.0, 189.0)
    and is_drawn_at(tab, ".ring.front", 855.0, 189.0)
}

test "a template that is brought near a trail settles on all of its prints" {
  tab = open_tab("/")
  trace_trail(tab, Puzzle(1).answer[0])
  expect tab.count(css(".foot.on_print"))
    == Puzzle(1).slab.prints.count(print => print.maker == :allosaur)
  expect tab.count(css(".foot.missing")) == 0 and tab.count(css(".template.fits")) == 1
}

test "a ring that has been slid out of sight can be pulled back from the edge" {
  tab = open_tab("/")
  tab.click("Lay Allosaur template")
  drag(tab, point(500.0, 400.0), point(1000.0, 200.0))
  expect is_drawn_at(tab, ".ring.front", 1170.0, 211.0)

  // Its foot is 155 centimeters further east, and follows the pull from there.
  drag(tab, point(1170.0, 211.0), point(720.0, 689.0))
  expect is_drawn_at(tab, ".ring.back", 875.0, 189.0)
    and is_drawn_at(tab, ".ring.front", 875.0, 689.0)
}

test "a card that is dragged onto the slab lays one template, where it's dropped" {
  tab = open_tab("/")
  carry_card(tab, :hopper, point(500.0, 180.0))
  tab.pointer_up()
  expect tab.count(css(".template")) == 1 and is_drawn_at(tab, ".hopper .bow", 500.0, 180.0)
  tab.click("Lay Hopper template")
  expect tab.count(css(".template")) == 2 and is_drawn_at(tab, ".bow", 600.0, 400.0)
}

test "a card's drag that is abandoned or undone leaves no template behind" {
  tab = open_tab("/")
  carry_card(tab, :hopper, point(500.0, 180.0))
  is_abandoned = each(true, false)
  if is_abandoned { tab.press("escape") }
  tab.pointer_up()
  if not is_abandoned { tab.click("Undo") }
  expect tab.count(css(".template")) == 0
}

test "any drag is saved only when it's dropped, and then as one step" {
  set_time_limit(120s)
  handle = each(".bow", ".ring.back", ".ring.front", "film", "card")
  tab = open_tab("/")
  tab.click("Lay Allosaur template")
  before = save_of(tab)
  for is_abandoned in [true, false] {
    if handle == "card" {
      carry_card(tab, :hopper, point(500.0, 180.0))
    } else {
      start = if handle == "film" { point(500.0, 400.0) } else { place_of(tab, handle) }
      hold(tab, start, point(400.0, 700.0))
      tab.point_at(board(), 500.0, 180.0)
    }

    expect save_of(tab) == before
    if is_abandoned { tab.press("escape") }
    tab.pointer_up()
    expect (save_of(tab) == before) == is_abandoned
    expect tab.count(css(".template")) == if handle == "card" and not is_abandoned { 2 } else { 1 }
  }

  tab.click("Undo")
  expect save_of(tab) == before
}

test "a card can be carried over a solved slab, and the animals come back if it's abandoned" {
  tab = open_tab("/")
  put_on_slab(tab, 1, Puzzle(1).answer)
  carry_card(tab, :hopper, point(500.0, 180.0))
  expect tab.count(css(".template")) == 3 and is_drawn_at(tab, ".hopper .bow", 500.0, 180.0)
  tab.press("escape")
  tab.pointer_up()
  expect tab.count(css(".ghost-animal")) == 2 and tab.is_disabled("Undo")
}

test "a touch that is interrupted puts the template back" {
  tab = open_tab("/")
  tab.click("Lay Allosaur template")
  tab.finger_down(board(), 500.0, 400.0)
  tab.finger_move(board(), 500.0, 200.0)
  expect is_drawn_at(tab, ".bow", 600.0, 200.0)
  tab.cancel_touch()
  expect is_drawn_at(tab, ".bow", 600.0, 400.0)
}

test "a template follows the pointer when the slab is zoomed" {
  tab = open_tab("/")
  tab.click("Lay Allosaur template")
  tab.click("Zoom in")
  wait(1s)
  drag(tab, point(500.0, 400.0), point(520.0, 300.0))
  expect is_drawn_at(tab, ".bow", 620.0, 300.0)
}

test "panning the slab doesn't let go of the template, and a double click on it doesn't zoom" {
  tab = open_tab("/")
  tab.click("Lay Allosaur template")
  tab.point_at(board(), 500.0, 400.0)
  tab.double_click(board())
  wait(1s)
  expect tab.is_disabled("Zoom out")

  tab.click("Zoom in")
  wait(1s)
  before = tab.bounding_box(css(".bow"))
  drag(tab, point(600.0, 280.0), point(700.0, 280.0))
  expect tab.bounding_box(css(".bow")).x > before.x + 100.0
    and is_drawn_at(tab, ".bow", 600.0, 400.0)
}

test "a drag that the animals interrupt doesn't block the next one" {
  tab = open_tab("/")
  lay_by_hint(tab)
  tab.click("Lay Iguanodon template")
  tab.click("Hint")
  tab.finger_down(board(), 500.0, 400.0)
  tab.press_in("Lay it for me", "enter")
  expect tab.count(css(".ghost-animal")) == 2
  tab.finger_up()
  tab.click("Lay Hopper template")
  drag(tab, point(500.0, 400.0), point(500.0, 150.0))
  expect is_drawn_at(tab, ".bow", 600.0, 150.0)
}

test "nothing that is pressed at random breaks the page" {
  set_time_limit(120s)
  open_tab("/").run_random_steps(80)
}

test "the right button doesn't pick a template up" {
  tab = open_tab("/")
  tab.click("Lay Allosaur template")
  tab.press("escape")
  tab.right_click(board())
  expect tab.count(css(".chosen")) == 0
  tab.click(board())
  expect tab.count(css(".chosen")) == 1
}

test "a press picks a template up, and a press on the rock lets it go" {
  tab = open_tab("/")
  tab.click("Lay Allosaur template")
  tab.click("Lay Hopper template")
  expect is_drawn_at(tab, ".hopper .bow", 600.0, 490.0)
  drag(tab, point(500.0, 400.0), point(500.0, 200.0))
  expect is_drawn_at(tab, ".allosaur .bow", 600.0, 200.0)
  press_at(tab, point(300.0, 650.0))
  expect tab.count(css(".handle")) == 0 and tab.count(css(".template")) == 2
}
