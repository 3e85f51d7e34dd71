import test_tabs { css, open_tab, wait }
import ./rules/handling { Change, changed }
import ./rules/helpers { point }
import ./rules/puzzle { Puzzle }
import ./testing/player { board, carry_card, chalk, drag, hold, lay_by_hint }
import ./testing/reading {
  expect_chalk, expect_tally, film_of, holds_chalk, is_drawn_at, place_of, save_of,
}
import ./testing/tabs { open_page, open_with_chalk, put_on_slab }

with test_tabs

test "a tap chalks the nearest print within 40 centimeters, and a second rubs it clean" {
  tab = open_with_chalk(1)
  chalk(tab, [(172, 270)])
  expect_chalk(tab, [])
  expect tab.is_disabled("Undo")
  chalk(tab, [(172, 280)])
  expect_chalk(tab, [(172, 315)])
  expect_tally(tab, "0 of 31")
  expect tab.texts(css("#chalked")) == ["1 print chalked"]
  chalk(tab, [(172, 280)])
  expect_chalk(tab, [])
  tab.click("Undo")
  expect_chalk(tab, [(172, 315)])
  expect holds_chalk(tab)

  tab.click("Lay Hopper template")
  expect is_drawn_at(tab, ".hopper .bow", 600.0, 400.0) and not holds_chalk(tab)
  expect_chalk(tab, [(172, 315)])
}

test "a tap chalks nothing unless the chalk is in hand" {
  tab = open_tab("/")
  chalk(tab, [(172, 315)])
  expect_chalk(tab, [])
}

test "the chalk lets go of the template in hand, and reaches the prints under it" {
  tab = open_tab("/?slab=42")
  tab.click("Lay Sauropod template")
  tab.click("Chalk")
  expect tab.count(css(".chosen")) == 0
  chalk(tab, [(643, 386)])
  drag(tab, point(500.0, 400.0), point(500.0, 200.0))
  expect_chalk(tab, [(643, 386)])
  tab.click(css(".laid .plain"))
  expect is_drawn_at(tab, ".bow", 600.0, 400.0) and not holds_chalk(tab)
}

test "with chalk in hand, a drag pans, even if it ends where it began, and two taps don't zoom" {
  tab = open_with_chalk(42)
  chalk(tab, [(643, 386), (643, 386), (643, 386)])
  wait(1s)
  expect tab.is_disabled("Zoom out")
  expect_chalk(tab, [(643, 386)])

  tab.click("Zoom in")
  wait(1s)
  before = tab.bounding_box(css(".chalked"))
  drag(tab, point(643.0, 386.0), point(741.0, 376.0))
  wait(1s)
  expect tab.bounding_box(css(".chalked")).x > before.x + 100.0
  hold(tab, point(643.0, 386.0), point(600.0, 386.0))
  tab.point_at(board(), 686.0, 386.0)
  tab.pointer_up()
  expect_chalk(tab, [(643, 386)])
}

test "a pinch chalks nothing, though one finger stays on a print" {
  tab = open_with_chalk(42)
  tab.finger_down(board(), 500.0, 400.0)
  tab.finger_down(board(), 643.0, 386.0, finger: 2)
  tab.finger_move(board(), 400.0, 400.0)
  tab.finger_up(finger: 2)
  tab.finger_up()
  expect_chalk(tab, [])
  expect tab.is_enabled("Zoom out")
}

test "a hint takes the chalk off its own prints, which can't be chalked again until it's undone" {
  tab = open_with_chalk(76)
  chalk(tab, [(704, 714), (866, 536)])
  lay_by_hint(tab)
  expect_tally(tab, "16 of 77")
  expect tab.texts(css(".laid strong")) == ["Sauropod"]
  expect_chalk(tab, [(866, 536)])
  expect holds_chalk(tab)
  chalk(tab, [(704, 714)])
  expect_chalk(tab, [(866, 536)])
  tab.click("Undo")
  expect tab.count(css(".template")) == 0
  expect_chalk(tab, [(704, 714), (866, 536)])
  tab.click("Redo")
  expect_chalk(tab, [(866, 536)])
}

test "a template takes a print's chalk when it's dropped there, and not as it's dragged over" {
  tab = open_tab("/")
  put_on_slab(tab, 1, [changed(Puzzle(1).answer[0], Change { shift: point(0.0, 100.0) })])
  tab.click("Chalk")
  chalk(tab, [(865, 570)])
  tab.press("n")
  film = film_of(tab)
  hold(tab, film, film - point(0.0, 100.0))
  expect tab.texts(css(".laid small")) == ["Fits 12 prints"]
  expect_chalk(tab, [(865, 570)])
  tab.pointer_up()
  expect_chalk(tab, [])
  tab.click("Lift template 1")
  expect_chalk(tab, [])
  for _ in 0..2 { tab.click("Undo") }
  expect_chalk(tab, [(865, 570)])
}

test "Rub out leaves the templates, and Lift all templates leaves the chalk" {
  tab = open_with_chalk(1)
  expect tab.is_disabled("Rub out")
  chalk(tab, [(172, 315), (865, 570)])
  tab.click("Lay Hopper template")
  tab.click("Rub out")
  expect_chalk(tab, [])
  expect tab.count(css(".template.chosen")) == 1
  tab.click("Undo")
  tab.click("Lift all templates")
  expect_chalk(tab, [(172, 315), (865, 570)])
}

test "the chalk is put down by its button, by a card's drag, and by changing or solving the slab" {
  tab = open_with_chalk(1)
  expect holds_chalk(tab)
  match each("button", "drag", "change", "solve") {
    "button" => tab.click("Chalk")
    "drag" => {
      carry_card(tab, :hopper, point(400.0, 700.0))
      tab.pointer_up()
    }
    "change" => {
      tab.click("Slabs")
      tab.click(css(".shelf li:nth-child(2) a"))
    }
    else => {
      for _ in 0..2 { lay_by_hint(tab) }
      expect tab.count(css(".ghost-animal")) == 2
      tab.click("Undo")
    }
  }

  expect not holds_chalk(tab)
}

test "chalk outlasts a reload, is shared with another tab, and puts its slab on the shelf" {
  one = open_with_chalk(76)
  chalk(one, [(866, 536)])
  one.reload()
  other = open_tab("/?slab=76")
  for tab in [one, other] { expect_chalk(tab, [(866, 536)]) }
  other.click("Slabs")
  expect other.texts(css(".entry strong, .entry small")) == ["Slab 76", "0 of 77 prints explained"]
  one.click("Rub out")
  expect_chalk(other, [])
  expect other.count(css(".entries")) == 0
}

test "two tabs chalk one slab by turns, and neither can undo the other's" {
  (one, other) = (open_with_chalk(76), open_with_chalk(76))
  chalk(one, [(866, 536)])
  chalk(other, [(704, 714)])
  for tab in [one, other] { expect_chalk(tab, [(704, 714), (866, 536)]) }
  expect one.is_disabled("Undo") and holds_chalk(one) and other.is_enabled("Undo")
}

test "a tab that slept through another's chalk doesn't write over it" {
  elsewhere = open_tab("/?slab=76", browser: "elsewhere")
  elsewhere.click("Chalk")
  chalk(elsewhere, [(866, 536)])
  tab = open_with_chalk(76)
  tab.store(:local, "riverbed", save_of(elsewhere), is_heard: false)
  if each(true, false) { chalk(tab, [(704, 714)]) } else { tab.click("Lay Hopper template") }
  expect_chalk(tab, [(866, 536)])
  expect tab.count(css(".template")) == 0 and tab.is_disabled("Undo")
}

test "saved chalk that's on no print, or on one that has a maker, is left out" {
  allosaur = `{"animal":"allosaur","middle":{"x":651.97,"y":479.27},"heading":290.16,"stride":183.94,"bend":0}`
  work = "\{\"trails\":[{allosaur}],\"chalk\":[0,30,30,31,\"x\"],\"print_count\":99}"
  tab = open_page(saved: "\{\"slabs\":[[1,{work}]]}")
  expect_tally(tab, "12 of 31")
  expect tab.texts(css("#chalked")) == ["1 print chalked"]
  tab.click("Rub out")
  expect_chalk(tab, [])
}

const two_hops = [(741, 376), (737, 347), (643, 386), (643, 360)]

test "a card that's refused changes nothing, and the right one lays its whole trail as one step" {
  tab = open_with_chalk(42)
  chalk(tab, two_hops)
  before = save_of(tab)
  tab.click("Lay Allosaur template")
  expect tab.texts(css(".notebook .refusal"))
    == ["The allosaur can't be laid through these 4 prints."]
  expect tab.count(css(".template")) == 0 and save_of(tab) == before

  tab.click("Lay Hopper template")
  expect_tally(tab, "22 of 91")
  expect tab.texts(css(".laid strong, .laid small")) == ["Hopper", "Fits 22 prints"]
  expect_chalk(tab, [])
  expect holds_chalk(tab) and tab.count(css(".refusal")) == 0
  tab.press("n")
  readings = tab.texts(css(".reading"))
  expect readings[0].ends_with("° west") and readings[2].ends_with("right")

  tab.click("Undo")
  expect tab.count(css(".template")) == 0
  expect_chalk(tab, two_hops)
  tab.click("Undo")
  expect_chalk(tab, two_hops[..3])
}

test "a refusal goes once the chalk has changed, or is put down" {
  tab = open_with_chalk(42)
  chalk(tab, two_hops)
  tab.click("Lay Allosaur template")
  expect tab.count(css(".refusal")) == 1
  tab.click(each("Undo", "Rub out", "Chalk"))
  expect tab.count(css(".refusal")) == 0
}

const four_steps = [(865, 570), (788, 517), (692, 504), (613, 454)]

test "a wrong animal that reaches the chalk lies on it, until the next try takes its place" {
  tab = open_with_chalk(1)
  chalk(tab, four_steps)
  tab.click("Lay Hopper template")
  tried = tab.texts(css(".laid strong, .laid small"))
  expect_tally(tab, "0 of 31")
  expect tried[0] == "Hopper" and tried[1].ends_with("missing")
  feet = List.filled_by(tab.count(css(".foot")), i => place_of(tab, ".foot:nth-of-type({i + 3})"))
  for (x, y) in four_steps {
    expect feet.any(foot => foot.distance_to(point(F64(x), F64(y))) <= 11.0)
  }

  expect_chalk(tab, four_steps)
  tab.click("Lay Allosaur template")
  expect tab.texts(css(".laid strong, .laid small")) == ["Allosaur", "Fits 12 prints"]
  tab.click("Undo")
  expect_tally(tab, "0 of 31")
  expect tab.texts(css(".laid strong, .laid small")) == tried
  expect_chalk(tab, four_steps)
}

test "undoing a laying doesn't swap the template in hand for another" {
  tab = open_with_chalk(1)
  chalk(tab, four_steps)
  for button in [
    "Lay Hopper template",
    "Chalk",
    "Lay Sauropod template",
    "Chalk",
    "Lay Allosaur template",
  ] {
    tab.click(button)
  }

  expect tab.texts(css(".laid strong")) == ["Sauropod", "Allosaur"]
  (held, still_held) = each(("sauropod", 1), ("allosaur", 0))
  tab.click(css(".laid .{held} .plain"))
  tab.click("Undo")
  expect tab.texts(css(".laid strong")) == ["Hopper", "Sauropod"]
  expect tab.count(css(".chosen")) == still_held and tab.count(css(".chosen.{held}")) == still_held
}

test "a card lays a plain template if it's dragged, or three prints are chalked, or the chalk is down" {
  tab = open_with_chalk(42)
  chalk(tab, two_hops)
  use = each("drag", "Undo", "Chalk")
  if use == "drag" {
    carry_card(tab, :hopper, point(600.0, 400.0))
    tab.pointer_up()
  } else {
    tab.click(use)
    tab.click("Lay Hopper template")
  }

  expect is_drawn_at(tab, ".hopper .bow", 600.0, 400.0) and not holds_chalk(tab)
  expect_chalk(tab, two_hops[..if use == "Undo" { 3 } else { 4 }])
}

test "chalk alone solves the slab that has only hollows" {
  tab = open_with_chalk(8)
  for (title, places, tally) in [
    ("Sauropod", [(122, 299), (386, 495), (757, 534), (1057, 671)], 18),
    ("Iguanodon", [(730, 118), (732, 193), (995, 328), (1023, 396)], 27),
    ("Hopper", [(664, 75), (641, 59), (603, 153), (579, 137)], 43),
    ("Lame raptor", [(229, 649), (557, 397), (742, 350), (1142, 247)], 55),
    ("Allosaur", [(198, 230), (397, 249), (596, 221), (883, 117)], 63),
  ] {
    chalk(tab, places)
    tab.click("Lay {title} template")
    expect_tally(tab, "{tally} of 63")
  }

  expect tab.count(css(".ghost-animal")) == 5
  tab.click("Show templates")
  tab.press("c")
  expect tab.is_disabled("Chalk") and not holds_chalk(tab)
}
