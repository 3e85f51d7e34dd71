import test_tabs { BrowserTab, css, open_tab }
import ./near_misses { put_on_slab }
import ./player { hold, is_drawn_at }
import ./rules/helpers { point }
import ./rules/trail { Trail }

with test_tabs

fn press_each(tab: BrowserTab, key: Str, times: Int) {
  for _ in 0..times { tab.press(key) }
}

test "the keys slide, turn, stretch and bend the template in hand" {
  tab = open_tab("/")
  tab.click("Lay Allosaur template")
  press_each(tab, "up", 10)
  press_each(tab, "left", 2)
  expect is_drawn_at(tab, ".bow", 588.0, 340.0)
  press_each(tab, "q", 4)
  press_each(tab, "w", 20)
  press_each(tab, "d", 3)
  expect tab.texts(css(".reading")) == ["84° east", "2.10 m", "1.5°/m right"]
  tab.press("delete")
  expect tab.count(css(".template")) == 0
  tab.press("ctrl+z")
  tab.press("n")
  expect is_drawn_at(tab, ".bow", 588.0, 340.0)
}

test "the keys turn a template around, undo that and redo it" {
  tab = open_tab("/")
  tab.click("Lay Allosaur template")
  for (key, heading) in [
    ("t", "270° west"), ("ctrl+z", "90° east"), ("ctrl+shift+z", "270° west"),
    ("ctrl+z", "90° east"), ("ctrl+y", "270° west"),
  ] {
    tab.press(key)
    expect tab.texts(css(".reading"))[0] == heading
  }
}

test "steps toward a trail settle on it, and steps away from it get free" {
  tab = open_tab("/")
  tab.click("Hint")
  tab.click("Lay it for me")
  tab.press("n")
  press_each(tab, "up", 6)
  expect tab.texts(css("#tally")) == ["0 of 31 prints explained"]

  // From 36 centimeters off, the second step comes near enough.
  press_each(tab, "down", 2)
  expect tab.texts(css("#tally")) == ["12 of 31 prints explained"]
}

test "a backward sauropod that steps onto its trail turns to follow the toes" {
  (x, y, key) = each((527.0, 462.0, "up"), (545.0, 444.0, "left"), (509.0, 444.0, "right"))
  tab = open_tab("/?slab=2")
  put_on_slab(tab, 2, [Trail(:sauropod, point(x, y), 260.3, 226.0, 5.7)])
  tab.press("n")
  expect tab.has_text(css(".laid small"), "missing")
  tab.press(key)
  expect tab.has_text(css(".laid small"), "Fits") and tab.texts(css(".reading"))[0] == "83° east"
}

test "Escape abandons a drag, and other keys wait for its end" {
  tab = open_tab("/")
  tab.click("Lay Allosaur template")
  hold(tab, point(500.0, 400.0), point(500.0, 200.0))
  tab.press("x")
  expect is_drawn_at(tab, ".bow", 600.0, 200.0)
  tab.press("escape")
  tab.point_at(css("#templates"), 500.0, 150.0)
  tab.pointer_up()
  expect is_drawn_at(tab, ".bow", 600.0, 400.0)
}

test "a slider keeps its arrow keys" {
  tab = open_tab("/")
  tab.click("Lay Allosaur template")
  tab.press_in("Stride", "right")
  expect tab.value("Stride") == "181" and is_drawn_at(tab, ".bow", 600.0, 400.0)
}

test "holding the hint's key gives just one hint" {
  tab = open_tab("/")
  tab.key_down("h")
  tab.key_repeat("h")
  expect tab.count(css(".clue")) == 4 and tab.count(css(".template")) == 0
}

test "the help lists the keys, which do nothing while it's open" {
  tab = open_tab("/")
  tab.click("Lay Allosaur template")
  tab.click("How to play")
  tab.click(css("summary"))
  expect tab.has_text(css("dialog"), "Longer stride")
  tab.press("x")
  tab.press("escape")
  expect tab.count(css("dialog")) == 0 and tab.count(css(".template.chosen")) == 1
}
