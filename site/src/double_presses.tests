import test_tabs { BrowserTab, css, open_blank_tab, wait }
import ./rules/geometry { Point }

with test_tabs

type Pointer = mouse | finger

fn open_with_hints(slab: Int, presses: Int, size: (Int, Int), pointer: Pointer) -> BrowserTab {
  tab = open_blank_tab()
  if pointer == :finger { tab.add_touch_screen() }
  tab.resize(size.0, size.1)
  tab.set_frame_rate(4)
  tab.visit("/?slab={slab}")
  for _ in 0..presses { tab.press("h") }
  tab
}

// This scrolls to the target, and gives its middle in pixels from the page's corner.
fn middle_of(tab: BrowserTab, target: Str) -> Point {
  tab.hover(target)
  (box, page) = (tab.bounding_box(target), tab.bounding_box(css(".page")))
  Point { x: box.x - page.x + box.width / 2.0, y: box.y - page.y + box.height / 2.0 }
}

fn press_once(tab: BrowserTab, at: Point, pointer: Pointer) {
  if pointer == :finger {
    tab.finger_down(css(".page"), at.x, at.y)
    tab.finger_up()
  } else {
    tab.point_at(css(".page"), at.x, at.y)
    tab.pointer_down()
    tab.pointer_up()
  }
}

fn press_twice(tab: BrowserTab, at: Point, pointer: Pointer) {
  if pointer == :finger {
    press_once(tab, at, pointer)
    wait(150ms)
    press_once(tab, at, pointer)
  } else {
    tab.point_at(css(".page"), at.x, at.y)
    tab.double_click(css(".page"))
  }
}

fn expect_tally(tab: BrowserTab, tally: Str) {
  expect tab.texts(css("#tally")) == ["{tally} prints explained"]
}

test "a double press on Show templates shows them as they were" {
  set_time_limit(120s)
  (slab, hints, size, pointer, tally) = each(
    (1, 4, (1280, 720), Pointer.mouse, "31 of 31"),
    (1, 4, (844, 390), Pointer.finger, "31 of 31"),
    (7, 12, (1920, 1080), Pointer.mouse, "97 of 97"),
  )

  tab = open_with_hints(slab, hints, size, pointer)
  before = tab.stored(:local, "riverbed")
  press_twice(tab, middle_of(tab, "Show templates"), pointer)
  expect_tally(tab, tally)
  expect tab.stored(:local, "riverbed") == before and tab.count(css(".template")) == hints / 2
  if slab == 1 {
    expect tab.texts(css(".reading")) == ["290° west", "1.84 m", "straight"]
  }
}

test "a double press on a row's cross lifts only that row's template" {
  set_time_limit(120s)
  pointer = each(Pointer.all)
  tab = open_with_hints(5, 6, (1280, 720), pointer)
  cross = middle_of(tab, "Lift template 1")
  press_twice(tab, cross, pointer)
  expect_tally(tab, "29 of 63")
  tab.click("Undo")
  expect_tally(tab, "45 of 63")
  for _ in 0..2 {
    wait(1s)
    press_once(tab, cross, pointer)
  }

  expect_tally(tab, "13 of 63")
}

test "quick presses of Undo, Redo, the zoom buttons and the keys all count" {
  set_time_limit(120s)
  pointer = each(Pointer.all)
  tab = open_with_hints(5, 6, (1280, 720), pointer)
  for (button, tally) in [("Undo", "16 of 63"), ("Redo", "45 of 63")] {
    press_twice(tab, middle_of(tab, button), pointer)
    expect_tally(tab, tally)
  }

  press_twice(tab, middle_of(tab, "Zoom in"), pointer)
  expect tab.is_disabled("Zoom in")
  tab.press_in("Lift template 1", "enter")
  tab.press("enter")
  expect_tally(tab, "13 of 63")
  tab.press_in("Hint", "enter")
  tab.press("enter")
  expect_tally(tab, "29 of 63")
}
