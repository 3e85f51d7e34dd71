import test_tabs { BrowserTab, css, open_tab, wait }
import ./rules/helpers { point }
import ./rules/puzzle { Puzzle }
import ./rules/trail { Trail }
import ./testing/player { board, drag, lay_by_hint, press_at, press_times, window }
import ./testing/reading { expect_tally, holds_chalk, is_drawn_at, save_of }
import ./testing/tabs { open_page, put_on_slab }

with test_tabs

test "a press picks a template up, and a press on the rock lets it go" {
  tab = open_tab("/")
  tab.click("Lay Allosaur template")
  tab.click("Lay Hopper template")
  expect is_drawn_at(tab, ".hopper .bow", 600.0, 490.0)
  drag(tab, point(500.0, 400.0), point(500.0, 200.0))
  expect is_drawn_at(tab, ".allosaur .bow", 600.0, 200.0)
  press_at(tab, point(300.0, 650.0))
  expect tab.count(css(".handle")) == 0 and tab.count(css(".template")) == 2
}

test "the right button doesn't pick a template up" {
  tab = open_tab("/")
  tab.click("Lay Allosaur template")
  tab.press("escape")
  tab.right_click(board())
  expect tab.count(css(".chosen")) == 0
  tab.click(board())
  expect tab.count(css(".chosen")) == 1
}

test "panning the slab doesn't let go of the template, and a double click on it doesn't zoom" {
  tab = open_tab("/")
  tab.click("Lay Allosaur template")
  tab.point_at(board(), 500.0, 400.0)
  tab.double_click(board())
  wait(1s)
  expect tab.is_disabled("Zoom out")

  tab.click("Zoom in")
  wait(1s)
  before = tab.bounding_box(css(".bow"))
  drag(tab, point(600.0, 280.0), point(700.0, 280.0))
  expect tab.bounding_box(css(".bow")).x > before.x + 100.0
    and is_drawn_at(tab, ".bow", 600.0, 400.0)
}

// At 390x800, the first hint's allosaur has a foot at (171, 333), and (221, 283) is bare rock.
test "a pinch with a finger on a found trail zooms, and leaves the trail where it is" {
  tab = open_page(size: (390, 800), has_touch: true)
  lay_by_hint(tab)
  var fingers = [(1, 171.0, 333.0), (2, 221.0, 283.0)]
  if each(false, true) { fingers.reverse() }
  for (finger, x, y) in fingers { tab.finger_down(window(), x, y, finger: finger) }
  tab.finger_move(window(), 123.0, 381.0)
  tab.finger_move(window(), 269.0, 235.0, finger: 2)
  tab.finger_up()
  tab.finger_up(finger: 2)
  expect_tally(tab, "12 of 31")
  expect tab.is_enabled("Zoom out") and tab.count(css(".chosen")) == 0
  tab.click("Undo")
  expect tab.count(css(".template")) == 0
}

test "a late second finger puts the template back, and the finger that's left doesn't move it" {
  tab = open_page(size: (390, 800), has_touch: true)
  lay_by_hint(tab)
  tab.finger_down(window(), 171.0, 333.0)
  tab.finger_move(window(), 141.0, 363.0)
  wait(1s)
  expect_tally(tab, "0 of 31")
  tab.finger_down(window(), 221.0, 283.0, finger: 2)
  tab.finger_move(window(), 321.0, 183.0, finger: 2)
  tab.finger_up(finger: 2)
  tab.finger_move(window(), 100.0, 400.0)
  tab.finger_up()
  expect_tally(tab, "12 of 31")
  expect tab.is_enabled("Zoom out")
  tab.reload()
  expect_tally(tab, "12 of 31")
}

fn expect_one_finger_drags(tab: BrowserTab) {
  tab.finger_down(window(), 171.0, 333.0)
  tab.finger_move(window(), 123.0, 381.0)
  tab.finger_up()
  expect_tally(tab, "0 of 31")
}

test "one finger alone drags a found trail off its prints" {
  tab = open_page(size: (390, 800), has_touch: true)
  lay_by_hint(tab)
  expect_one_finger_drags(tab)
  expect tab.is_disabled("Zoom out")
}

test "a pinch that a third finger joins, or that's canceled, leaves the trail for one to drag" {
  tab = open_page(size: (390, 800), has_touch: true)
  press_times(tab, "h", 2)
  expect_tally(tab, "12 of 31")
  before = save_of(tab)
  tab.finger_down(window(), 171.0, 333.0)
  tab.finger_down(window(), 221.0, 283.0, finger: 2)
  is_canceled = each(false, true)
  if is_canceled {
    tab.cancel_touch()
  } else {
    tab.finger_down(window(), 200.0, 450.0, finger: 3)
    tab.finger_up(finger: 2)
    tab.finger_up(finger: 3)
    tab.finger_move(window(), 123.0, 381.0)
    tab.finger_up()
  }

  expect_tally(tab, "12 of 31")
  expect save_of(tab) == before and tab.count(css(".chosen")) == 0 and not holds_chalk(tab)
  wait(1s)
  expect_one_finger_drags(tab)
}

// The hopper has its ring and its diamond only while it's in hand. The margin is beside the scene.
table Spot   | x: F64 | y: F64 {
  margin     | -40.0  | 400.0
  print      | 275.0  | 632.0
  found_foot | 865.0  | 570.0
  ring       | 830.0  | 214.0
  diamond    | 600.0  | 200.0
}

// Everything that a pinch has to leave as it was.
fn work(tab: BrowserTab) -> (Text, Text?, List<Text>) {
  (tab.screen(), save_of(tab), tab.texts(css(".laid [aria-pressed=true]")))
}

test "two fingers only zoom, wherever they land, whatever is in hand, and however late the second" {
  set_time_limit(300s)
  (in_hand, first) = (each("nothing", "hopper", "chalk"), each(Spot.all))
  tab = open_page(size: (1280, 600))
  tab.set_frame_rate(4)
  put_on_slab(tab, 1, [Trail(:hopper, point(600.0, 200.0), 90.0, 115.0, 0.0), Puzzle(1).answer[0]])
  if in_hand == "hopper" { tab.press("n") }
  if in_hand == "chalk" { tab.press("c") }
  (before, scene) = (work(tab), tab.bounding_box(css(".scenery")))
  pixels =
    Spot.all.map(spot => point(scene.x, scene.y) + point(spot.x, spot.y) * (scene.width / 1200.0))

  for second in Spot.all.filter(spot => spot != first) {
    (one, other) = (pixels[Int(first)], pixels[Int(second)])

    // These fingers don't move at all, so neither may be taken for a tap.
    tab.finger_down(window(), one.x, one.y)
    tab.finger_down(window(), other.x, other.y, finger: 2)
    tab.finger_up(finger: 2)
    tab.finger_up()
    expect (second, work(tab)) == (second, before)

    // The first finger is well on its way, and then the second goes a fifth further from it.
    moved = one + point(0.0, if first == :margin { 0.0 } else { 30.0 })
    spread = other + (other - moved) * 0.2
    tab.finger_down(window(), one.x, one.y)
    tab.finger_move(window(), moved.x, moved.y)
    tab.finger_down(window(), other.x, other.y, finger: 2)
    tab.finger_move(window(), spread.x, spread.y, finger: 2)
    tab.finger_up(finger: 2)
    tab.finger_move(window(), one.x + 20.0, one.y)
    tab.finger_up()
    expect tab.bounding_box(css(".scenery")).width.is_near(scene.width * 1.2, 2.0)
    tab.click("Show all")
    wait(1s)
    expect (second, work(tab)) == (second, before)
  }
}

test "one finger drags a template over a zoomed slab, and neither that nor two taps moves the slab" {
  tab = open_tab("/")
  tab.click("Lay Allosaur template")
  tab.click("Zoom in")
  wait(1s)
  scene = tab.bounding_box(css(".scenery"))
  tab.finger_down(board(), 500.0, 400.0)
  tab.finger_move(board(), 520.0, 300.0)
  expect is_drawn_at(tab, ".bow", 620.0, 300.0)
  tab.finger_up()
  for _ in 0..2 {
    tab.finger_down(board(), 520.0, 300.0)
    tab.finger_up()
  }

  wait(1s)
  expect is_drawn_at(tab, ".bow", 620.0, 300.0) and tab.bounding_box(css(".scenery")) == scene
}

test "a pinch on a finished answer leaves its templates showing" {
  tab = open_tab("/")
  put_on_slab(tab, 1, Puzzle(1).answer)
  tab.click("Show templates")
  before = work(tab)
  tab.finger_down(board(), 275.0, 632.0)
  tab.finger_move(board(), 275.0, 700.0)
  tab.finger_down(board(), 865.0, 570.0, finger: 2)
  tab.finger_up()
  tab.finger_up(finger: 2)
  expect work(tab) == before
}
