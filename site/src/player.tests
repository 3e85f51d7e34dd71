// Plays the page with a pointer, as a person would. Places are in the scene's centimeters.
import test_tabs { BrowserTab, css, open_tab }
import ./rules/geometry { Point }
import ./rules/handling { ring_foot }
import ./rules/puzzle { Puzzle }
import ./rules/trail { Trail }

pub fn board() -> Text { css("#templates") }

// Reads where an element is drawn, from a transform that begins "translate(x y)".
pub fn place_of(tab: BrowserTab, selector: Str) -> Point {
  transform = tab.attribute(css(selector), "transform") else panic("it has no transform")
  numbers = (transform.cut(')').0.strip_prefix("translate(") else "").split(' ').list()
  Point { x: numbers[0].to_float() else panic("no x"), y: numbers[1].to_float() else panic("no y") }
}

pub fn is_drawn_at(tab: BrowserTab, selector: Str, x: F64, y: F64) -> Bool {
  place_of(tab, selector).distance_to(Point { x, y }) < 2.0
}

pub fn hold(tab: BrowserTab, from: Point, to: Point) {
  tab.point_at(board(), from.x, from.y)
  tab.pointer_down()
  tab.point_at(board(), to.x, to.y)
}

pub fn drag(tab: BrowserTab, from: Point, to: Point) {
  hold(tab, from, to)
  tab.pointer_up()
}

pub fn press_at(tab: BrowserTab, place: Point) {
  tab.point_at(board(), place.x, place.y)
  tab.pointer_down()
  tab.pointer_up()
}

// Slides the chosen template by its film, until the back ring is here.
pub fn slide_to(tab: BrowserTab, back_ring: Point) {
  back = place_of(tab, ".ring.back")
  film = (back + place_of(tab, ".bow")) * 0.5
  drag(tab, film, film + back_ring - back)
}

// Lays a new template, and brings it roughly onto a trail by its film, a ring and its middle.
pub fn trace_trail(tab: BrowserTab, trail: Trail, slip: Point = Point { x: 3.0, y: -4.0 }) {
  tab.click("Lay {trail.animal.title} template")
  (one, other) = (ring_foot(trail, :back).at, ring_foot(trail, :front).at)

  // A new template heads east, and the player doesn't trouble to turn it.
  (west, east) = if one.x < other.x { (one, other) } else { (other, one) }
  slide_to(tab, west + slip)

  // A ring at the edge isn't on its foot, so one pull brings it in and another places it.
  is_at_edge = not place_of(tab, ".ring.front").is_in_scene(margin: -30.5)
  for _ in 0..if is_at_edge { 2 } else { 1 } {
    if is_loose(tab) { drag(tab, place_of(tab, ".ring.front"), east - slip) }
  }

  if is_loose(tab) { drag(tab, place_of(tab, ".bow"), trail.middle) }
}

fn is_loose(tab: BrowserTab) -> Bool { tab.count(css(".template.chosen:not(.fits)")) > 0 }

pub fn solve(tab: BrowserTab, number: Int) {
  for trail in Puzzle(number).answer { trace_trail(tab, trail) }
}

pub fn open_with_chalk(number: Int) -> BrowserTab {
  tab = open_tab("/?slab={number}")
  tab.click("Chalk")
  tab
}

pub fn holds_chalk(tab: BrowserTab) -> Bool { tab.attribute("Chalk", "aria-pressed") == "true" }

pub fn chalk(tab: BrowserTab, places: [(Int, Int)]) {
  for (x, y) in places { press_at(tab, Point { x: F64(x), y: F64(y) }) }
}

// Chalk is drawn at just these places, and the notebook counts them.
pub fn expect_chalk(tab: BrowserTab, places: [(Int, Int)]) {
  expect tab.texts(css("#chalked")) == ["{places.size.with_noun("print", "prints")} chalked"]
  expect tab.count(css(".chalked")) == places.size
  drawn = List.filled_by(places.size, i => place_of(tab, ".chalked:nth-child({i + 1})"))
  for (x, y) in places {
    expect drawn.any(mark => mark.distance_to(Point { x: F64(x), y: F64(y) }) < 1.0)
  }
}
