import test_tabs { css, open_tab }
import ../rules/helpers { point }
import ../rules/puzzle { Puzzle }
import ../testing/player { carry_card, lay_by_hint, window }
import ../testing/reading { is_drawn_at, place_of }
import ../testing/tabs { open_page, put_on_slab }

with test_tabs

test "a card that is dragged onto the slab lays one template, where it's dropped" {
  tab = open_tab("/")
  carry_card(tab, :hopper, point(500.0, 180.0))
  tab.pointer_up()
  expect tab.count(css(".template")) == 1 and is_drawn_at(tab, ".hopper .bow", 500.0, 180.0)
  tab.click("Lay Hopper template")
  expect tab.count(css(".template")) == 2 and is_drawn_at(tab, ".bow", 600.0, 400.0)
}

test "a card's drag that is abandoned or undone leaves no template behind" {
  tab = open_tab("/")
  carry_card(tab, :hopper, point(500.0, 180.0))
  is_abandoned = each(true, false)
  if is_abandoned { tab.press("escape") }
  tab.pointer_up()
  if not is_abandoned { tab.click("Undo") }
  expect tab.count(css(".template")) == 0
}

test "a card can be carried over a solved slab, and the animals come back if it's abandoned" {
  tab = open_tab("/")
  put_on_slab(tab, 1, Puzzle(1).answer)
  carry_card(tab, :hopper, point(500.0, 180.0))
  expect tab.count(css(".template")) == 3 and is_drawn_at(tab, ".hopper .bow", 500.0, 180.0)
  tab.press("escape")
  tab.pointer_up()
  expect tab.count(css(".ghost-animal")) == 2 and tab.is_disabled("Undo")
}

test "a card sets five templates apart, and lays the sixth on the first" {
  tab = open_page(size: (1280, 720))
  for y in [400.0, 490.0, 310.0, 580.0, 220.0, 400.0] {
    tab.click("Lay Hopper template")
    expect place_of(tab, ".bow") == point(600.0, y)
  }

  expect tab.count(css(".template")) == 6
  tab.press("n")
  expect tab.count(css(".laid li:first-child [aria-pressed=true]")) == 1
}

test "a template that's still being carried has the last row, and its controls work" {
  (button, rows) = each(
    ("Lift template 2", ["Allosaur"][..]),
    ("Turn around", ["Allosaur", "Iguanodon"][..]),
    ("Lay it for me", ["Allosaur", "Iguanodon"][..]),
  )

  tab = open_tab("/")
  lay_by_hint(tab)
  tab.click("Hint")
  carry_card(tab, :iguanodon, point(500.0, 180.0))
  expect tab.texts(css(".laid strong")) == ["Allosaur", "Iguanodon"]
  tab.press_in(button, "enter")
  tab.point_at(window(), 400.0, 300.0)
  tab.pointer_up()
  expect tab.texts(css(".laid strong, .findings strong")) == rows.map(row => "{row}")
  expect (tab.count(css(".ghost-animal")) == 2) == (button == "Lay it for me")
  if button == "Turn around" {
    expect is_drawn_at(tab, ".bow", 500.0, 180.0) and tab.texts(css(".reading"))[0] == "270° west"
  }
}
