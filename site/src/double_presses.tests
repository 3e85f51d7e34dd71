import test_tabs { BoundingBox, BrowserTab, css, wait }
import ./rules/puzzle { Puzzle }
import ./testing/player { chalk, press_times, window }
import ./testing/reading { expect_tally, save_of }
import ./testing/tabs { open_page, put_on_slab }

with test_tabs

type Pointer = mouse | finger

fn middle(box: BoundingBox) -> Point {
  Point { x: box.x + box.width / 2.0, y: box.y + box.height / 2.0 }
}

fn middle_of(tab: BrowserTab, target: Str) -> Point {
  tab.hover(target)  // This scrolls to it.
  middle(tab.bounding_box(target))
}

// A step has to name what's in front, and a place in that, where these tests know only the window.
fn in_front(tab: BrowserTab, at: Point) -> (Text, F64, F64) {
  target = if tab.count(css("dialog")) > 0 { css("dialog") } else { window() }
  box = tab.bounding_box(target)
  (target, at.x - box.x, at.y - box.y)
}

fn press_once(tab: BrowserTab, at: Point, pointer: Pointer) {
  (target, x, y) = in_front(tab, at)
  if pointer == :finger {
    tab.finger_down(target, x, y)
    tab.finger_up()
  } else {
    tab.point_at(target, x, y)
    tab.pointer_down()
    tab.pointer_up()
  }
}

// A finger never comes down in just the same place.
fn press_twice(tab: BrowserTab, at: Point, pointer: Pointer) {
  if pointer == :finger {
    press_once(tab, at, pointer)
    wait(150ms)
    press_once(tab, at + Point { x: 3.0, y: 2.0 }, pointer)
  } else {
    (target, x, y) = in_front(tab, at)
    tab.point_at(target, x, y)
    tab.double_click(target)
  }
}

test "a double press on Show templates shows them as they were" {
  set_time_limit(120s)
  (slab, hints, size, pointer, tally) = each(
    (1, 4, (1280, 720), Pointer.mouse, "31 of 31"),
    (1, 4, (844, 390), Pointer.finger, "31 of 31"),
    (7, 12, (1920, 1080), Pointer.mouse, "97 of 97"),
  )

  tab = open_page(slab: slab, size: size, has_touch: pointer == :finger)
  tab.set_frame_rate(4)
  press_times(tab, "h", hints)
  before = save_of(tab)
  press_twice(tab, middle_of(tab, "Show templates"), pointer)
  expect_tally(tab, tally)
  expect save_of(tab) == before and tab.count(css(".template")) == hints / 2
  if slab == 1 {
    expect tab.texts(css(".reading")) == ["290° west", "1.84 m", "straight"]
  }
}

test "a double press on a row's cross lifts only that row's template" {
  set_time_limit(120s)
  pointer = each(Pointer.all)
  tab = open_page(slab: 5, size: (1280, 720), has_touch: pointer == :finger)
  tab.set_frame_rate(4)
  press_times(tab, "h", 6)
  cross = middle_of(tab, "Lift template 1")
  press_twice(tab, cross, pointer)
  expect_tally(tab, "29 of 63")
  tab.click("Undo")
  expect_tally(tab, "45 of 63")
  for _ in 0..2 {
    wait(1s)
    press_once(tab, cross, pointer)
  }

  expect_tally(tab, "13 of 63")
}

test "quick presses of Undo, Redo, the zoom buttons and the keys all count" {
  set_time_limit(120s)
  pointer = each(Pointer.all)
  tab = open_page(slab: 5, size: (1280, 720), has_touch: pointer == :finger)
  tab.set_frame_rate(4)
  press_times(tab, "h", 6)
  for (button, tally) in [("Undo", "16 of 63"), ("Redo", "45 of 63")] {
    press_twice(tab, middle_of(tab, button), pointer)
    expect_tally(tab, tally)
  }

  press_twice(tab, middle_of(tab, "Zoom in"), pointer)
  expect tab.is_disabled("Zoom in")
  tab.press_in("Lift template 1", "enter")
  tab.press("enter")
  expect_tally(tab, "13 of 63")
  tab.press_in("Hint", "enter")
  tab.press("enter")
  expect_tally(tab, "29 of 63")
}

// These are still there after a press, and still do the same, so a second press counts.
const repeating = ".tray *, .stage *, .controls *, [aria-pressed], [data-tip=Undo], [data-tip=Redo]"

table Screen | trails: Size | button: Str | controls: Str {
  working    | 4            | "Chalk"     | "button"
  hinted     | 5            | "Hint"      | ".masthead button:has(.word)"
  solved     | 6            | "Pause"     | ".findings button, .findings a"
  on_shelf   | 4            | "Slabs"     | ".cards li:nth-child(n + 6) a"
}

fn Screen.show(self, tab: BrowserTab) {
  put_on_slab(tab, 7, Puzzle(7).answer[..@trails])
  tab.visit("/?slab=7")
  tab.click(@button)
  wait(1s)
}

test "a double press on any control that doesn't repeat does just what one press does" {
  set_time_limit(300s)
  (screen, pointer) = (each(Screen.all), each(Pointer.all))
  tab = open_page(slab: 7, size: (1280, 720), has_touch: pointer == :finger)
  tab.set_frame_rate(4)
  screen.show(tab)
  boxes = tab.bounding_boxes(css(":is({screen.controls}):not(:disabled, {repeating})"))
  for at in boxes.map(middle) {
    var outcomes = List<(Text, Text?)>()
    for is_double in [false, true] {
      screen.show(tab)
      if is_double { press_twice(tab, at, pointer) } else { press_once(tab, at, pointer) }
      wait(1s)
      outcomes.push((tab.screen(), save_of(tab)))
    }

    expect (at, outcomes[1]) == (at, outcomes[0])
  }
}

test "a double press on any row changes no template, though the sliders may take the row's place" {
  set_time_limit(120s)
  pointer = each(Pointer.all)
  tab = open_page(slab: 7, size: (1280, 640), has_touch: pointer == :finger)
  tab.set_frame_rate(4)
  press_times(tab, "h", 10)
  before = save_of(tab)
  for row in 1..=5 {
    press_twice(tab, middle_of(tab, css(".laid li:nth-child({row}) .plain")), pointer)
    expect (row, save_of(tab)) == (row, before)
    tab.press("escape")
    wait(1s)
  }
}

test "a double press that closes a dialog doesn't chalk the print that was behind it" {
  set_time_limit(120s)
  (dialog, pointer) = (each("Slabs", "How to play"), each(Pointer.all))
  tab = open_page(slab: 7, size: (1280, 720), has_touch: pointer == :finger)
  tab.set_frame_rate(4)
  tab.click("Chalk")
  prints = tab.bounding_boxes(css(".print"))
  tab.click(dialog)
  wait(1s)

  // The shelf is closed by this slab's own card, and the help by a press outside it.
  way_out = if dialog == "Slabs" { middle_of(tab, css(".cards [aria-current]")) } else { Point {} }
  behind = prints.map(middle).min_by(print => print.distance_to(way_out)) else panic("no prints")
  press_twice(tab, behind, pointer)
  wait(1s)
  expect tab.texts(css("#chalked")) == ["0 prints chalked"]
  press_once(tab, behind, pointer)
  expect tab.texts(css("#chalked")) == ["1 print chalked"]
}

test "a slider works a second after it's brought up, and quick presses on it all count" {
  set_time_limit(120s)
  pointer = each(Pointer.all)
  tab = open_page(slab: 1, size: (1280, 720), has_touch: pointer == :finger)
  tab.set_frame_rate(4)
  press_times(tab, "h", 4)
  button = middle_of(tab, "Show templates")
  press_once(tab, button, pointer)
  wait(1s)
  for at in [button, button + Point { x: 6.0 }] {
    before = tab.texts(css(".reading"))
    press_once(tab, at, pointer)
    expect tab.texts(css(".reading")) != before
  }
}

test "a slider that dropped a second press still takes keys, and goes back if a touch is canceled" {
  tab = open_page(size: (1280, 720))
  tab.set_frame_rate(4)
  press_times(tab, "h", 4)
  press_twice(tab, middle_of(tab, "Show templates"), :mouse)
  tab.press_in("Bend", "right")
  bent = tab.texts(css(".reading"))
  expect bent[2] == "0.2°/m right"

  wait(1s)
  tab.finger_down("Bend", 140.0, 8.0)
  tab.finger_move("Bend", 240.0, 8.0)
  expect tab.texts(css(".reading")) != bent
  tab.cancel_touch()
  expect tab.texts(css(".reading")) == bent
}

test "a double click on a card lays twice, so with chalk it leaves a spare template" {
  tab = open_page(size: (1280, 720))
  press_times(tab, "h", 2)
  tab.click("Chalk")
  chalk(tab, [(275, 632), (482, 533), (762, 455), (969, 357)])
  tab.double_click("Lay Iguanodon template")
  expect_tally(tab, "31 of 31")
  expect tab.count(css(".ghost-animal")) == 0
  expect tab.texts(css(".laid small"))
    == ["Fits 12 prints", "Fits 19 prints", "On 0 prints, 18 missing"]
  tab.click("Undo")
  expect tab.count(css(".ghost-animal")) == 2
}
