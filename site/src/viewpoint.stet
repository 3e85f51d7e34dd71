// Turns places and directions on the screen into the scene's, however it's zoomed or turned.
import page
import extra/zoomable { Zoom }
import ./rules/geometry { Point, scene_height, scene_width }

// On a tall screen the styles give the slab a quarter turn to the right, under this same query.
fn is_turned() -> Bool { Window.matches_media("(max-aspect-ratio: 4/5)") }

// The point of the scene that is this share of the way across its picture, and this share down.
fn scene_point(across: F64, down: F64) -> Point {
  (x, y) = if is_turned() { (down, 1.0 - across) } else { (across, down) }
  Point { x: x * scene_width, y: y * scene_height }
}

// The event may be any element's, and the point may be outside the scene.
pub fn point_under(event: PointerEvent) -> Point? {
  box = try page.rect(".scenery")
  scene_point((event.client_x - box.x) / box.width, (event.client_y - box.y) / box.height)
}

pub fn middle_of(zoom: Zoom) -> Point { scene_point(zoom.x, zoom.y) }

pub fn centered_on(point: Point, zoom: Zoom) -> Zoom {
  (x, y) = (point.x / scene_width, point.y / scene_height)
  if is_turned() { Zoom.new(zoom.scale, 1.0 - y, x) } else { Zoom.new(zoom.scale, x, y) }
}

// The bearing of a direction on the screen, where 0 is up.
pub fn bearing_of(direction: F64) -> F64 {
  if is_turned() { direction - 90.0 } else { direction }
}
