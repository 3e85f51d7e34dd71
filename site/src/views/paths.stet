// Turns points into the text that SVG takes.
import ../rules/geometry { Point }

pub fn coordinates(point: Point) -> Text { "{point.x.to_fixed(1)} {point.y.to_fixed(1)}" }

pub fn line_through(points: [Point]) -> Text { "M " + points.map(coordinates).join(" L ") }

pub fn loop_through(points: [Point]) -> Text { line_through(points) + " Z" }

// Puts a shape that's drawn at the origin, facing up, in its place.
pub fn placement(at: Point, heading: F64) -> Text {
  "translate({coordinates(at)}) rotate({heading.to_fixed(1)})"
}
