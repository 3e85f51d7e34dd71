import test_tabs { css, open_tab }
import ../rules/helpers { point }
import ../rules/puzzle { Puzzle }
import ../testing/player { carry_card }
import ../testing/reading { is_drawn_at }
import ../testing/tabs { put_on_slab }

with test_tabs

test "a card that is dragged onto the slab lays one template, where it's dropped" {
  tab = open_tab("/")
  carry_card(tab, :hopper, point(500.0, 180.0))
  tab.pointer_up()
  expect tab.count(css(".template")) == 1 and is_drawn_at(tab, ".hopper .bow", 500.0, 180.0)
  tab.click("Lay Hopper template")
  expect tab.count(css(".template")) == 2 and is_drawn_at(tab, ".bow", 600.0, 400.0)
}

test "a card's drag that is abandoned or undone leaves no template behind" {
  tab = open_tab("/")
  carry_card(tab, :hopper, point(500.0, 180.0))
  is_abandoned = each(true, false)
  if is_abandoned { tab.press("escape") }
  tab.pointer_up()
  if not is_abandoned { tab.click("Undo") }
  expect tab.count(css(".template")) == 0
}

test "a card can be carried over a solved slab, and the animals come back if it's abandoned" {
  tab = open_tab("/")
  put_on_slab(tab, 1, Puzzle(1).answer)
  carry_card(tab, :hopper, point(500.0, 180.0))
  expect tab.count(css(".template")) == 3 and is_drawn_at(tab, ".hopper .bow", 500.0, 180.0)
  tab.press("escape")
  tab.pointer_up()
  expect tab.count(css(".ghost-animal")) == 2 and tab.is_disabled("Undo")
}
