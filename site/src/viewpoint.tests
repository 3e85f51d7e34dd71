import test_tabs { css }
import ./testing/player { solve }
import ./testing/tabs { open_page }

with test_tabs

test "on a phone the slab stands on end, and the pointer and the arrows still agree with it" {
  tab = open_page(size: (390, 800), has_touch: true)
  slab = tab.bounding_box(css(".scenery"))
  expect slab.height > slab.width

  tab.click("Lay Allosaur template")
  before = tab.bounding_box(css(".bow"))
  tab.press("down")
  after = tab.bounding_box(css(".bow"))
  expect after.y > before.y + 2.0 and after.x.is_near(before.x, 0.1)
  tab.press("x")

  solve(tab, 1)
  expect tab.is_visible("2 animals crossed the riverbed")
}
