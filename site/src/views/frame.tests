import test_tabs { BrowserTab, css, wait }
import ../testing/player { board, press_times }
import ../testing/reading { is_drawn_at }
import ../testing/tabs { open_page }

with test_tabs

fn slab_width(tab: BrowserTab) -> F64 {
  wait(1s)
  tab.bounding_box(css(".scenery")).width
}

test "a double click on the rock lets go and zooms, and a card is then laid in the middle of the view" {
  tab = open_page(size: (1280, 720))
  tab.click("Lay Allosaur template")
  whole = slab_width(tab)
  tab.point_at(board(), 300.0, 200.0)
  tab.double_click(board())
  expect slab_width(tab).is_near(2.0 * whole, 0.1) and tab.count(css(".chosen")) == 0
  tab.click("Lay Hopper template")
  expect is_drawn_at(tab, ".hopper .bow", 450.0, 300.0)
}

test "the slab stays zoomed until it's solved or changed" {
  tab = open_page(size: (1280, 720))
  tab.set_frame_rate(4)
  whole = slab_width(tab)
  tab.click("Zoom in")
  press_times(tab, "h", 3)
  expect slab_width(tab).is_near(2.0 * whole, 0.1)
  tab.press("h")
  expect slab_width(tab) == whole and tab.count(css(".ghost-animal")) == 2
  tab.click("Zoom in")
  expect slab_width(tab).is_near(2.0 * whole, 0.1)
  tab.click("Next slab")
  expect slab_width(tab) == whole and tab.texts(css(".eyebrow")) == ["Slab 2"]
}
