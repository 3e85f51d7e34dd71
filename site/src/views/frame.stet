// The frame that the slab is seen in. It pans and zooms by itself, at any press that it hears.
import page
import extra/zoomable { Zoom, Zoomable }
import ../address
import ../game
import ../rules/geometry { Point }
import ../viewpoint { centered_on, middle_of }

var zoom = Zoom.new()
var zoom_at_press = Zoom.new()

task zoom_out {
  restart on address.number, game.is_parading

  @zoom = Zoom.new()
}

pub fn middle_of_view() -> Point { middle_of(@zoom) }

pub fn bring_into_view(place: Point) {
  if @zoom.scale > 1.0 { @zoom = centered_on(place, @zoom) }
}

// Takes back whatever panning or zooming the latest press has done.
pub fn hold_still() { @zoom = @zoom_at_press }

pub view Frame(children: view(), on.press: PointerEvent) {
  fn press(event: PointerEvent) {
    if event.button != 0 or not is_in_frame(event) { return }
    @zoom_at_press = @zoom
    on.press(event)
  }

  <Zoomable
    label="The slab"
    zoom={edit @zoom}
    most={4.0}
    fills={true}
    on.pointerdown={press(event)}
  >
    children()
  </Zoomable>
}

// That leaves out the zoom buttons, and takes in any water beside the scene.
fn is_in_frame(event: PointerEvent) -> Bool {
  frame = page.rect(".zoomable-frame") else return false
  0.0 <= event.client_x - frame.x < frame.width and 0.0 <= event.client_y - frame.y < frame.height
}
