import test_tabs { BrowserTab, css, open_blank_tab, wait }

with test_tabs

// A finger's place in this is in pixels from the window's corner.
fn window() -> Text { css(".page") }

// The allosaur has a foot at (171, 333), and (221, 283) is bare rock.
fn phone_with_allosaur() -> BrowserTab {
  tab = open_blank_tab()
  tab.add_touch_screen()
  tab.resize(390, 800)
  tab.visit("/")
  tab.click("Hint")
  tab.click("Lay it for me")
  tab
}

test "a pinch with a finger on a found trail zooms, and leaves the trail where it is" {
  tab = phone_with_allosaur()
  var fingers = [(1, 171.0, 333.0), (2, 221.0, 283.0)]
  if each(false, true) { fingers.reverse() }
  for (finger, x, y) in fingers { tab.finger_down(window(), x, y, finger: finger) }
  tab.finger_move(window(), 123.0, 381.0)
  tab.finger_move(window(), 269.0, 235.0, finger: 2)
  tab.finger_up()
  tab.finger_up(finger: 2)
  expect tab.texts(css("#tally")) == ["12 of 31 prints explained"]
  expect tab.is_enabled("Zoom out") and tab.count(css(".chosen")) == 0
  tab.click("Undo")
  expect tab.count(css(".template")) == 0
}

test "a late second finger puts the template back, and the finger that's left doesn't move it" {
  tab = phone_with_allosaur()
  tab.finger_down(window(), 171.0, 333.0)
  tab.finger_move(window(), 141.0, 363.0)
  wait(1s)
  expect tab.texts(css("#tally")) == ["0 of 31 prints explained"]
  tab.finger_down(window(), 221.0, 283.0, finger: 2)
  tab.finger_move(window(), 321.0, 183.0, finger: 2)
  tab.finger_up(finger: 2)
  tab.finger_move(window(), 100.0, 400.0)
  tab.finger_up()
  expect tab.texts(css("#tally")) == ["12 of 31 prints explained"] and tab.is_enabled("Zoom out")
  tab.reload()
  expect tab.texts(css("#tally")) == ["12 of 31 prints explained"]
}

test "one finger alone drags a found trail off its prints" {
  tab = phone_with_allosaur()
  tab.finger_down(window(), 171.0, 333.0)
  tab.finger_move(window(), 123.0, 381.0)
  tab.finger_up()
  expect tab.texts(css("#tally")) == ["0 of 31 prints explained"] and tab.is_disabled("Zoom out")
}
