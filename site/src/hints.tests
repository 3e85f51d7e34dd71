import test_tabs { css, open_tab }
import ./rules/helpers { point }
import ./rules/puzzle { Puzzle }
import ./testing/player { drag, lay_by_hint, trace_trail }
import ./testing/reading { expect_tally, is_drawn_at, place_of }
import ./testing/tabs { put_on_slab }

with test_tabs

test "a hint marks four of an animal's prints, and goes once they're explained" {
  tab = open_tab("/")
  tab.click("Hint")
  expect tab.texts(css(".advice")) == [
    "The marked prints are one allosaur's. It was heading west. Ask again to have its trail laid.",
  ]
  expect tab.count(css(".clue")) == 4
  for n in 1..=4 {
    mark = place_of(tab, ".clue:nth-child({n})")
    expect Puzzle(1).slab.prints
      .any(print => print.animal == :allosaur and print.at.distance_to(mark) < 0.2)
  }

  trace_trail(tab, Puzzle(1).answer[0])
  expect tab.count(css(".clue")) == 0 and tab.is_enabled("Hint")
  tab.click("Lift template 1")
  expect tab.count(css(".clue")) == 0
}

test "a hint is about the template in hand, and its second step puts that template in place" {
  tab = open_tab("/")
  tab.click("Lay Iguanodon template")
  tab.click("Hint")
  expect tab.has_text(css(".advice"), "iguanodon's. It was heading northeast.")
  tab.click("Lay it for me")
  expect tab.texts(css(".laid small")) == ["Fits 19 prints"]
  tab.click("Undo")
  expect tab.has_text(css(".laid small"), "missing")
}

test "a hint leaves another animal's loose template where it is" {
  tab = open_tab("/")
  tab.click("Lay Hopper template")
  lay_by_hint(tab)
  expect tab.texts(css(".laid strong")) == ["Hopper", "Allosaur"]
}

test "of two loose templates of a kind, a hint takes the one in hand" {
  tab = open_tab("/?slab=3")
  tab.click("Lay Iguanodon template")
  drag(tab, point(500.0, 400.0), point(500.0, 150.0))
  tab.click("Lay Iguanodon template")
  lay_by_hint(tab)
  tab.click(css(".laid li:not(.sound) .plain"))
  expect is_drawn_at(tab, ".bow", 600.0, 150.0)
}

test "a hint finishes a trail that is one print short, and doesn't lay a second on top of it" {
  tab = open_tab("/?slab=7")
  put_on_slab(tab, 7, [Trail(:allosaur, point(664.668, 517.58), 143.425, 182.594, -1.03)])
  tab.press("n")
  expect tab.texts(css(".laid small")) == ["Fits 9 prints"]
  lay_by_hint(tab)
  expect tab.texts(css(".laid small")) == ["Fits 10 prints"]
  expect_tally(tab, "10 of 97")
}

test "hints alone solve a slab that has two of a kind" {
  tab = open_tab("/?slab=3")
  for _ in 0..3 { lay_by_hint(tab) }
  expect tab.texts(css(".findings strong")) == ["Iguanodon", "Iguanodon", "Lame raptor"]
  expect tab.is_disabled("Hint")
}

test "a hint stays behind with its slab" {
  tab = open_tab("/")
  tab.click("Hint")
  tab.click("Slabs")
  tab.click(css(".shelf li:nth-child(7) a"))
  expect tab.count(css(".clue")) == 0 and tab.is_enabled("Hint")
}
