// Keeps a hovering mouse's aim on the socket that's under it, whether the mouse or the page moves.
import browser
import ./gestures
import ./hand
import ./picture { Point }
import ./socket_id
import ./stage { Socket }

// Where the mouse is in the window, while it's over the page.
var position: (F64, F64)? = none

pub fn move_on_page(event: PointerEvent) {
  if not event.touch { @position = (event.client_x, event.client_y) }
}

pub fn leave_page(event: PointerEvent) {
  if not event.touch { @position = none }
}

pub fn move_on_socket(socket: Socket, event: PointerEvent) {
  if event.touch or gestures.is_pressed { return }
  gestures.leave_touch_mode()
  hand.aim_at(socket, :mouse)
}

// The stage is a hexagon, so the corners of the box that holds its buttons are off it too.
pub fn move_in_box(event: PointerEvent) {
  if not event.target_is_self { return }
  point = Point {
    x: (event.x / event.width - 0.5) * picture.width,
    y: (event.y / event.height - 0.5) * picture.height,
  }

  if picture.socket_at(point) is none { leave_stage(event) }
}

pub fn leave_stage(event: PointerEvent) {
  if not event.touch and hand.aimer == :mouse { hand.aim_at(none, :mouse) }
}

task follow_the_page {
  // The browser doesn't say what's under the mouse until a scroll has ended. Without `capture`,
  // every page test would need Chromium.
  window.on_scroll(
    _ => if @position is some((x, y)) { slide_under(socket_of(document.element_from_point(x, y))) },
    capture: true,
  )

  // It does say after a resize or a zoom. It also says as a press begins, which is too late to see.
  window.on_pointerover(event => {
    if hand.aim is none or event.pointer_type == "touch" or event.buttons != 0 { return }
    if socket_of(event.target?.as<Element>()) is some(socket) { slide_under(socket) }
  })
}

// The page has moved, and left this socket under the mouse. A drag hears of that as a move.
fn slide_under(socket: Socket?) {
  if hand.aimer == :mouse and not gestures.is_dragging { hand.aim_at(socket, :mouse) }
}

fn socket_of(element: Element?) -> Socket? { socket_id.parse((try element).id) }
