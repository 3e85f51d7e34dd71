import test_tabs { css, open_tab }
import ./rules/helpers { point }
import ./testing/player { board, hold, press_at }
import ./testing/reading { is_drawn_at }

with test_tabs

test "a whole drag is one step to undo, and a mere press is none" {
  tab = open_tab("/")
  expect tab.is_disabled("Undo") and tab.is_disabled("Redo")
  tab.click("Lay Allosaur template")
  hold(tab, point(500.0, 400.0), point(500.0, 300.0))
  tab.point_at(board(), 500.0, 200.0)
  tab.pointer_up()
  press_at(tab, point(500.0, 200.0))
  tab.click("Undo")
  expect is_drawn_at(tab, ".bow", 600.0, 400.0)
  tab.click("Redo")
  expect is_drawn_at(tab, ".bow", 600.0, 200.0)
  tab.click("Undo")
  tab.click("Undo")
  expect tab.count(css(".template")) == 0 and tab.is_disabled("Undo")
}

test "undoing a lift doesn't swap the template in hand for another" {
  tab = open_tab("/")
  for title in ["Allosaur", "Hopper", "Sauropod"] { tab.click("Lay {title} template") }
  tab.click("Lift template 1")
  tab.click(css(".laid .sauropod .plain"))
  tab.click("Undo")
  tab.press("x")
  expect tab.texts(css(".laid strong")) == ["Allosaur", "Hopper"]
}

test "through any Undo or Redo, a template stays in hand for as long as it's on the slab" {
  set_time_limit(120s)
  (lifted, nth) = (each(1..=3), each(1..=2))
  tab = open_tab("/")
  for title in ["Allosaur", "Hopper", "Sauropod"] { tab.click("Lay {title} template") }
  tab.press("up")
  tab.click("Lift template {lifted}")
  for (key, times) in [("ctrl+z", 4), ("ctrl+y", 4)] {
    for _ in 0..times {
      tab.press("escape")
      for _ in 0..nth { tab.press("n") }
      in_hand = css(".laid [aria-pressed=true] strong")
      before = tab.texts(in_hand)
      tab.press(key)
      laid = tab.texts(css(".laid strong"))
      expect tab.texts(in_hand) == before.filter(title => laid.has(title))
    }
  }
}
