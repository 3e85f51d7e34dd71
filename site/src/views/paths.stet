// Turns points into the text that SVG takes.
import ../rules/geometry { Point }

pub fn coordinates(point: Point) -> Text { "{point.x.to_fixed(1)} {point.y.to_fixed(1)}" }

pub fn line_through(points: [Point]) -> Text { "M " + points.map(coordinates).join(" L ") }

pub fn loop_through(points: [Point]) -> Text { line_through(points) + " Z" }

// Puts a shape that's drawn at the origin, facing up, in its place.
pub fn placement(at: Point, heading: F64) -> Text {
  "translate({coordinates(at)}) rotate({heading.to_fixed(1)})"
}

// A closed curve that rounds off each corner, from the middle of one side to the middle of the
// next.
pub fn smooth_loop(points: [Point]) -> Text {
  var path = "M {coordinates((points[points.size - 1] + points[0]) * 0.5)}"
  for i, point in points {
    path.add(" Q {coordinates(point)} {coordinates((point + points[(i + 1) % points.size]) * 0.5)}")
  }

  path + " Z"
}

// A curve from the first of three points to the last, which leans toward the second.
pub fn arch(points: [Point]) -> Text {
  "M {coordinates(points[0])} Q {coordinates(points[1])} {coordinates(points[2])}"
}
