import test_tabs { css, open_blank_tab, open_tab, wait }
import ./near_misses { put_on_slab }
import ./player {
  board, chalk, drag, expect_chalk, hold, holds_chalk, is_drawn_at, open_with_chalk, place_of,
}
import ./rules/handling { Change, changed }
import ./rules/helpers { point }
import ./rules/puzzle { Puzzle }

with test_tabs

test "a tap chalks the nearest print within 40 centimeters, and a second rubs it clean" {
  tab = open_with_chalk(1)
  chalk(tab, [(172, 270)])
  expect_chalk(tab, [])
  expect tab.is_disabled("Undo")
  chalk(tab, [(172, 280)])
  expect_chalk(tab, [(172, 315)])
  expect tab.texts(css("#chalked, #tally")) == ["0 of 31 prints explained", "1 print chalked"]
  chalk(tab, [(172, 280)])
  expect_chalk(tab, [])
  tab.click("Undo")
  expect_chalk(tab, [(172, 315)])
  expect holds_chalk(tab)

  tab.click("Lay Hopper template")
  expect is_drawn_at(tab, ".hopper .bow", 600.0, 400.0) and not holds_chalk(tab)
  expect_chalk(tab, [(172, 315)])
}

test "a tap chalks nothing unless the chalk is in hand" {
  tab = open_tab("/")
  chalk(tab, [(172, 315)])
  expect_chalk(tab, [])
}

test "the chalk lets go of the template in hand, and reaches the prints under it" {
  tab = open_tab("/?slab=42")
  tab.click("Lay Sauropod template")
  tab.click("Chalk")
  expect tab.count(css(".chosen")) == 0
  chalk(tab, [(643, 386)])
  drag(tab, point(500.0, 400.0), point(500.0, 200.0))
  expect_chalk(tab, [(643, 386)])
  tab.click(css(".laid .plain"))
  expect is_drawn_at(tab, ".bow", 600.0, 400.0) and not holds_chalk(tab)
}

test "with chalk in hand, a drag pans, even if it ends where it began, and two taps don't zoom" {
  tab = open_with_chalk(42)
  chalk(tab, [(643, 386), (643, 386), (643, 386)])
  wait(1s)
  expect tab.is_disabled("Zoom out")
  expect_chalk(tab, [(643, 386)])

  tab.click("Zoom in")
  wait(1s)
  before = tab.bounding_box(css(".chalked"))
  drag(tab, point(643.0, 386.0), point(741.0, 376.0))
  wait(1s)
  expect tab.bounding_box(css(".chalked")).x > before.x + 100.0
  hold(tab, point(643.0, 386.0), point(600.0, 386.0))
  tab.point_at(board(), 686.0, 386.0)
  tab.pointer_up()
  expect_chalk(tab, [(643, 386)])
}

test "a pinch chalks nothing, though one finger stays on a print" {
  tab = open_with_chalk(42)
  tab.finger_down(board(), 500.0, 400.0)
  tab.finger_down(board(), 643.0, 386.0, finger: 2)
  tab.finger_move(board(), 400.0, 400.0)
  tab.finger_up(finger: 2)
  tab.finger_up()
  expect_chalk(tab, [])
  expect tab.is_enabled("Zoom out")
}

test "a hint takes the chalk off its own prints, which can't be chalked again until it's undone" {
  tab = open_with_chalk(76)
  chalk(tab, [(704, 714), (866, 536)])
  tab.click("Hint")
  tab.click("Lay it for me")
  expect tab.texts(css(".laid strong, #tally")) == ["16 of 77 prints explained", "Sauropod"]
  expect_chalk(tab, [(866, 536)])
  expect holds_chalk(tab)
  chalk(tab, [(704, 714)])
  expect_chalk(tab, [(866, 536)])
  tab.click("Undo")
  expect tab.count(css(".template")) == 0
  expect_chalk(tab, [(704, 714), (866, 536)])
  tab.click("Redo")
  expect_chalk(tab, [(866, 536)])
}

test "a template takes a print's chalk when it's dropped there, and not as it's dragged over" {
  tab = open_tab("/")
  put_on_slab(tab, 1, [changed(Puzzle(1).answer[0], Change { shift: point(0.0, 100.0) })])
  tab.click("Chalk")
  chalk(tab, [(865, 570)])
  tab.press("n")
  film = (place_of(tab, ".ring.back") + place_of(tab, ".bow")) * 0.5
  hold(tab, film, film - point(0.0, 100.0))
  expect tab.texts(css(".laid small")) == ["Fits 12 prints"]
  expect_chalk(tab, [(865, 570)])
  tab.pointer_up()
  expect_chalk(tab, [])
  tab.click("Lift template 1")
  expect_chalk(tab, [])
  for _ in 0..2 { tab.click("Undo") }
  expect_chalk(tab, [(865, 570)])
}

test "Rub out leaves the templates, and Lift all templates leaves the chalk" {
  tab = open_with_chalk(1)
  expect tab.is_disabled("Rub out")
  chalk(tab, [(172, 315), (865, 570)])
  tab.click("Lay Hopper template")
  tab.click("Rub out")
  expect_chalk(tab, [])
  expect tab.count(css(".template.chosen")) == 1
  tab.click("Undo")
  tab.click("Lift all templates")
  expect_chalk(tab, [(172, 315), (865, 570)])
}

test "the chalk is put down by its button, by a card's drag, and by changing or solving the slab" {
  tab = open_with_chalk(1)
  expect holds_chalk(tab)
  match each("button", "drag", "change", "solve") {
    "button" => tab.click("Chalk")
    "drag" => {
      tab.hover("Lay Hopper template")
      tab.pointer_down()
      tab.point_at(board(), 400.0, 700.0)
      tab.pointer_up()
    }
    "change" => {
      tab.click("Slabs")
      tab.click(css(".shelf li:nth-child(2) a"))
    }
    else => {
      for button in ["Hint", "Lay it for me", "Hint", "Lay it for me"] { tab.click(button) }
      expect tab.count(css(".ghost-animal")) == 2
      tab.click("Undo")
    }
  }

  expect not holds_chalk(tab)
}

test "chalk outlasts a reload, is shared with another tab, and puts its slab on the shelf" {
  one = open_with_chalk(76)
  chalk(one, [(866, 536)])
  one.reload()
  other = open_tab("/?slab=76")
  for tab in [one, other] { expect_chalk(tab, [(866, 536)]) }
  other.click("Slabs")
  expect other.texts(css(".entry strong, .entry small")) == ["Slab 76", "0 of 77 prints explained"]
  one.click("Rub out")
  expect_chalk(other, [])
  expect other.count(css(".entries")) == 0
}

test "two tabs chalk one slab by turns, and neither can undo the other's" {
  (one, other) = (open_with_chalk(76), open_with_chalk(76))
  chalk(one, [(866, 536)])
  chalk(other, [(704, 714)])
  for tab in [one, other] { expect_chalk(tab, [(704, 714), (866, 536)]) }
  expect one.is_disabled("Undo") and holds_chalk(one) and other.is_enabled("Undo")
}

test "a tab that slept through another's chalk doesn't write over it" {
  elsewhere = open_tab("/?slab=76", browser: "elsewhere")
  elsewhere.click("Chalk")
  chalk(elsewhere, [(866, 536)])
  tab = open_with_chalk(76)
  tab.store(:local, "riverbed", elsewhere.stored(:local, "riverbed"), is_heard: false)
  if each(true, false) { chalk(tab, [(704, 714)]) } else { tab.click("Lay Hopper template") }
  expect_chalk(tab, [(866, 536)])
  expect tab.count(css(".template")) == 0 and tab.is_disabled("Undo")
}

test "saved chalk that's on no print, or on one that has a maker, is left out" {
  allosaur = `{"animal":"allosaur","middle":{"x":651.97,"y":479.27},"heading":290.16,"stride":183.94,"bend":0}`
  work = "\{\"trails\":[{allosaur}],\"chalk\":[0,30,30,31,\"x\"],\"print_count\":99}"
  tab = open_blank_tab()
  tab.store(:local, "riverbed", "\{\"slabs\":[[1,{work}]]}")
  tab.visit("/")
  expect tab.texts(css("#chalked, #tally")) == ["12 of 31 prints explained", "1 print chalked"]
  tab.click("Rub out")
  expect_chalk(tab, [])
}
