// Reads back what the page shows.
import test_tabs { BrowserTab, css }
import ../rules/geometry { Point }

// Reads where an element is drawn, from a transform that begins "translate(x y)".
pub fn place_of(tab: BrowserTab, selector: Str) -> Point {
  transform = tab.attribute(css(selector), "transform") else panic("it has no transform")
  numbers = (transform.cut(')').0.strip_prefix("translate(") else "").split(' ').list()
  Point { x: numbers[0].to_float() else panic("no x"), y: numbers[1].to_float() else panic("no y") }
}

pub fn is_drawn_at(tab: BrowserTab, selector: Str, x: F64, y: F64) -> Bool {
  place_of(tab, selector).distance_to(Point { x, y }) < 2.0
}

pub fn holds_chalk(tab: BrowserTab) -> Bool { tab.attribute("Chalk", "aria-pressed") == "true" }

// Chalk is drawn at just these places, and the notebook counts them.
pub fn expect_chalk(tab: BrowserTab, places: [(Int, Int)]) {
  expect tab.texts(css("#chalked")) == ["{places.size.with_noun("print", "prints")} chalked"]
  expect tab.count(css(".chalked")) == places.size
  drawn = List.filled_by(places.size, i => place_of(tab, ".chalked:nth-child({i + 1})"))
  for (x, y) in places {
    expect drawn.any(mark => mark.distance_to(Point { x: F64(x), y: F64(y) }) < 1.0)
  }
}
