// Plays the page with a pointer, as a person would. Places are in the scene's centimeters.
import test_tabs { BrowserTab, css }
import ../rules/animals { Animal }
import ../rules/geometry { Point }
import ../rules/handling { ring_foot }
import ../rules/puzzle { Puzzle }
import ../rules/trail { Trail }
import ./reading { film_of, place_of }

pub fn board() -> Text { css("#templates") }

// A step on this takes its place in pixels from the window's corner.
pub fn window() -> Text { css(".page") }

pub fn hold(tab: BrowserTab, from: Point, to: Point) {
  tab.point_at(board(), from.x, from.y)
  tab.pointer_down()
  tab.point_at(board(), to.x, to.y)
}

pub fn drag(tab: BrowserTab, from: Point, to: Point) {
  hold(tab, from, to)
  tab.pointer_up()
}

pub fn press_at(tab: BrowserTab, place: Point) {
  tab.point_at(board(), place.x, place.y)
  tab.pointer_down()
  tab.pointer_up()
}

// Slides the chosen template by its film, until the back ring is here.
pub fn slide_to(tab: BrowserTab, back_ring: Point) {
  film = film_of(tab)
  drag(tab, film, film + back_ring - place_of(tab, ".ring.back"))
}

// Brings a card's template onto the slab and then to its place, and doesn't let go of it.
pub fn carry_card(tab: BrowserTab, animal: Animal, to: Point) {
  tab.hover("Lay {animal.title} template")
  tab.pointer_down()

  // The board isn't there while the animals walk.
  tab.point_at(css(".scenery"), 400.0, 700.0)
  tab.point_at(board(), to.x, to.y)
}

pub fn lay_by_hint(tab: BrowserTab) {
  tab.click("Hint")
  tab.click("Lay it for me")
}

// Lays a new template, and brings it roughly onto a trail by its film, a ring and its middle.
pub fn trace_trail(tab: BrowserTab, trail: Trail, slip: Point = Point { x: 3.0, y: -4.0 }) {
  tab.click("Lay {trail.animal.title} template")
  (one, other) = (ring_foot(trail, :back).at, ring_foot(trail, :front).at)

  // A new template heads east, and the player doesn't trouble to turn it.
  (west, east) = if one.x < other.x { (one, other) } else { (other, one) }
  slide_to(tab, west + slip)

  // A ring at the edge isn't on its foot, so one pull brings it in and another places it.
  is_at_edge = not place_of(tab, ".ring.front").is_in_scene(margin: -30.5)
  for _ in 0..if is_at_edge { 2 } else { 1 } {
    if has_yet_to_fit(tab) { drag(tab, place_of(tab, ".ring.front"), east - slip) }
  }

  if has_yet_to_fit(tab) { drag(tab, place_of(tab, ".bow"), trail.middle) }
}

fn has_yet_to_fit(tab: BrowserTab) -> Bool { tab.count(css(".template.chosen:not(.fits)")) > 0 }

pub fn solve(tab: BrowserTab, number: Int) {
  for trail in Puzzle(number).answer { trace_trail(tab, trail) }
}

pub fn chalk(tab: BrowserTab, places: [(Int, Int)]) {
  for (x, y) in places { press_at(tab, Point { x: F64(x), y: F64(y) }) }
}

pub fn press_times(tab: BrowserTab, key: Str, times: Int) {
  for _ in 0..times { tab.press(key) }
}
