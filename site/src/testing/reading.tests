// Reads back what the page shows.
import test_tabs { BoundingBox, BrowserTab, css }
import ../rules/geometry { Point }

// Reads where an element is drawn, from a transform that begins "translate(x y)".
pub fn place_of(tab: BrowserTab, selector: Str) -> Point {
  transform = tab.attribute(css(selector), "transform") else panic("it has no transform")
  numbers = (transform.cut(')').0.strip_prefix("translate(") else "").split(' ').list()
  Point { x: numbers[0].to_float() else panic("no x"), y: numbers[1].to_float() else panic("no y") }
}

pub fn is_drawn_at(tab: BrowserTab, selector: Str, x: F64, y: F64) -> Bool {
  place_of(tab, selector).distance_to(Point { x, y }) < 2.0
}

pub fn holds_chalk(tab: BrowserTab) -> Bool { tab.attribute("Chalk", "aria-pressed") == "true" }

// Chalk is drawn at just these places, and the notebook counts them.
pub fn expect_chalk(tab: BrowserTab, places: [(Int, Int)]) {
  expect tab.texts(css("#chalked")) == ["{places.size.with_noun("print", "prints")} chalked"]
  expect tab.count(css(".chalked")) == places.size
  drawn = List.filled_by(places.size, i => place_of(tab, ".chalked:nth-child({i + 1})"))
  for (x, y) in places {
    expect drawn.any(mark => mark.distance_to(Point { x: F64(x), y: F64(y) }) < 1.0)
  }
}

// A place on the film of the template in hand that's clear of its handles.
pub fn film_of(tab: BrowserTab) -> Point {
  (place_of(tab, ".ring.back") + place_of(tab, ".bow")) * 0.5
}

// `tally` is written as "12 of 31".
pub fn expect_tally(tab: BrowserTab, tally: Str) {
  expect tab.texts(css("#tally")) == ["{tally} prints explained"]
}

pub fn save_of(tab: BrowserTab) -> Text? { tab.stored(:local, "riverbed") }

pub fn lies_inside(inner: BoundingBox, outer: BoundingBox) -> Bool {
  outer.x <= inner.x
    and inner.x + inner.width <= outer.x + outer.width
    and outer.y <= inner.y
    and inner.y + inner.height <= outer.y + outer.height
}

pub fn is_in_window(box: BoundingBox, size: (Int, Int)) -> Bool {
  lies_inside(box, BoundingBox { x: 0.0, y: 0.0, width: F64(size.0), height: F64(size.1) })
}

// Each target is whole in a window of this size, and isn't scrolled out of the panel that it's in.
pub fn expect_in_sight(tab: BrowserTab, targets: [Text], panel: Str, size: (Int, Int)) {
  panel_box = tab.bounding_box(css(panel))
  for target in targets {
    box = tab.bounding_box(target)
    is_in_sight = is_in_window(box, size) and lies_inside(box, panel_box)
    expect (size, target, is_in_sight) == (size, target, true)
  }
}
