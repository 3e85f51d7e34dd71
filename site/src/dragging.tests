import test_tabs { css, open_tab, wait }
import ./rules/helpers { point }
import ./rules/puzzle { Puzzle }
import ./testing/player {
  board, carry_card, drag, hold, lay_by_hint, press_times, trace_trail, window,
}
import ./testing/reading { expect_tally, is_drawn_at, place_of, save_of }
import ./testing/tabs { open_page }

with test_tabs

test "a template is slid by its film, swung by a ring and bent by its middle" {
  tab = open_tab("/")
  tab.click("Lay Allosaur template")
  expect is_drawn_at(tab, ".ring.back", 375.0, 389.0)
    and is_drawn_at(tab, ".ring.front", 825.0, 411.0)

  expect tab.texts(css(".ring.back text")) == ["L"] and tab.texts(css(".ring.front text")) == ["R"]

  drag(tab, point(500.0, 400.0), point(480.0, 200.0))
  expect is_drawn_at(tab, ".ring.back", 355.0, 189.0)
    and is_drawn_at(tab, ".ring.front", 805.0, 211.0)

  drag(tab, point(805.0, 211.0), point(855.0, 189.0))
  expect is_drawn_at(tab, ".ring.back", 355.0, 189.0)
    and is_drawn_at(tab, ".ring.front", 855.0, 189.0)

  drag(tab, point(605.0, 189.0), point(605.0, 169.0))
  expect is_drawn_at(tab, ".bow", 604.0, 169.0)
  expect is_drawn_at(tab, ".ring.back", 355.0, 189.0)
    and is_drawn_at(tab, ".ring.front", 855.0, 189.0)
}

test "a template that is brought near a trail settles on all of its prints" {
  tab = open_tab("/")
  trace_trail(tab, Puzzle(1).answer[0])
  expect tab.count(css(".foot.on_print"))
    == Puzzle(1).slab.prints.count(print => print.animal == :allosaur)
  expect tab.count(css(".foot.missing")) == 0 and tab.count(css(".template.fits")) == 1
}

test "a ring that has been slid out of sight can be pulled back from the edge" {
  tab = open_tab("/")
  tab.click("Lay Allosaur template")
  drag(tab, point(500.0, 400.0), point(1000.0, 200.0))
  expect is_drawn_at(tab, ".ring.front", 1170.0, 211.0)

  // Its foot is 155 centimeters further east, and follows the pull from there.
  drag(tab, point(1170.0, 211.0), point(720.0, 689.0))
  expect is_drawn_at(tab, ".ring.back", 875.0, 189.0)
    and is_drawn_at(tab, ".ring.front", 875.0, 689.0)
}

test "a found trail stays on its prints when its ring at the scene's edge is pulled by a pixel" {
  tab = open_page(slab: 56, size: (1280, 720))
  press_times(tab, "h", 6)
  press_times(tab, "n", 3)
  expect_tally(tab, "58 of 85")
  tab.point_at(window(), 422.0, 568.0)
  tab.pointer_down()
  tab.point_at(window(), 423.0, 568.0)
  tab.pointer_up()
  expect_tally(tab, "58 of 85")
  expect tab.texts(css(".laid [aria-pressed=true]")) == ["Iguanodon Fits 13 prints"]
}

test "any drag is saved only when it's dropped, and then as one step" {
  set_time_limit(120s)
  handle = each(".bow", ".ring.back", ".ring.front", "film", "card")
  tab = open_tab("/")
  tab.click("Lay Allosaur template")
  before = save_of(tab)
  for is_abandoned in [true, false] {
    if handle == "card" {
      carry_card(tab, :hopper, point(500.0, 180.0))
    } else {
      start = if handle == "film" { point(500.0, 400.0) } else { place_of(tab, handle) }
      hold(tab, start, point(400.0, 700.0))
      tab.point_at(board(), 500.0, 180.0)
    }

    expect save_of(tab) == before
    if is_abandoned { tab.press("escape") }
    tab.pointer_up()
    expect (save_of(tab) == before) == is_abandoned
    expect tab.count(css(".template")) == if handle == "card" and not is_abandoned { 2 } else { 1 }
  }

  tab.click("Undo")
  expect save_of(tab) == before
}

test "a touch that is interrupted puts the template back" {
  tab = open_tab("/")
  tab.click("Lay Allosaur template")
  tab.finger_down(board(), 500.0, 400.0)
  tab.finger_move(board(), 500.0, 200.0)
  expect is_drawn_at(tab, ".bow", 600.0, 200.0)
  tab.cancel_touch()
  expect is_drawn_at(tab, ".bow", 600.0, 400.0)
}

test "a template follows the pointer when the slab is zoomed" {
  tab = open_tab("/")
  tab.click("Lay Allosaur template")
  tab.click("Zoom in")
  wait(1s)
  drag(tab, point(500.0, 400.0), point(520.0, 300.0))
  expect is_drawn_at(tab, ".bow", 620.0, 300.0)
}

test "a template that is laid during a drag isn't taken over by it" {
  tab = open_tab("/")
  tab.click("Lay Allosaur template")
  hold(tab, point(500.0, 400.0), point(500.0, 200.0))
  tab.press_in("Lay Hopper template", "enter")
  tab.point_at(board(), 500.0, 150.0)
  tab.pointer_up()
  expect tab.texts(css(".laid strong")) == ["Allosaur", "Hopper"]
  expect is_drawn_at(tab, ".hopper .bow", 600.0, 490.0)
}

test "a drag that the animals interrupt doesn't block the next one" {
  tab = open_tab("/")
  lay_by_hint(tab)
  tab.click("Lay Iguanodon template")
  tab.click("Hint")
  tab.finger_down(board(), 500.0, 400.0)
  tab.press_in("Lay it for me", "enter")
  expect tab.count(css(".ghost-animal")) == 2
  tab.finger_up()
  tab.click("Lay Hopper template")
  drag(tab, point(500.0, 400.0), point(500.0, 150.0))
  expect is_drawn_at(tab, ".bow", 600.0, 150.0)
}

test "a drag that the animals interrupt is over, though the mouse is let go off the slab" {
  tab = open_page(size: (1280, 720))
  lay_by_hint(tab)
  tab.click("Lay Iguanodon template")
  tab.click("Hint")
  hold(tab, point(500.0, 400.0), point(500.0, 300.0))
  tab.press_in("Lay it for me", "enter")
  expect tab.count(css(".ghost-animal")) == 2
  tab.point_at(window(), 1100.0, 200.0)
  tab.pointer_up()

  // This key would wait for the end of a drag.
  tab.press("n")
  expect tab.count(css(".chosen")) == 1
}

test "a drag that's let go on the notebook ends at the scene's edge, and is saved" {
  tab = open_page(size: (1280, 720))
  tab.click("Lay Allosaur template")
  tab.point_at(board(), 500.0, 400.0)
  tab.pointer_down()
  tab.point_at(window(), 1100.0, 200.0)
  tab.pointer_up()
  expect is_drawn_at(tab, ".bow", 1200.0, 222.0)
  tab.point_at(board(), 500.0, 600.0)
  expect is_drawn_at(tab, ".bow", 1200.0, 222.0)
  tab.reload()
  tab.press("n")
  expect is_drawn_at(tab, ".bow", 1200.0, 222.0)
}
