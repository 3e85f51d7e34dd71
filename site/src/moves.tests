import test_tabs { css, open_tab }
import ./rules/handling { Change, changed }
import ./rules/helpers { point }
import ./rules/puzzle { Puzzle }
import ./testing/player { slide_to }
import ./testing/reading { is_drawn_at, place_of }
import ./testing/tabs { put_on_slab }

with test_tabs

test "a template settles back on its own prints, but not on another's" {
  tab = open_tab("/")
  trail = Puzzle(1).answer[0]
  put_on_slab(tab, 1, [trail])
  tab.press("n")
  near_miss = place_of(tab, ".ring.back") + point(0.0, 16.0)
  slide_to(tab, near_miss)
  expect tab.texts(css(".laid small")) == ["Fits 12 prints"]

  put_on_slab(tab, 1, [changed(trail, Change { shift: point(0.0, 100.0) }), trail])
  tab.press("n")
  slide_to(tab, near_miss)
  expect is_drawn_at(tab, ".ring.back", near_miss.x, near_miss.y)
  expect tab.texts(css(".laid .sound small")) == ["Fits 12 prints"]
}
