// Keeps the mouse's aim on the socket that's under it, when it's the page that moves.
import browser
import ./gestures
import ./hand
import ./socket_id
import ./stage { Socket }

// Where the mouse is in the window, while it's over the page.
var position: (F64, F64)? = none

pub fn pointer_move(event: PointerEvent) {
  if not event.touch { @position = (event.client_x, event.client_y) }
}

pub fn pointer_leave(event: PointerEvent) {
  if not event.touch { @position = none }
}

task follow_the_page {
  // The browser doesn't say what's under the mouse until a scroll has ended. Without `capture`,
  // every page test would need Chromium.
  window.on_scroll(
    _ => if @position is some((x, y)) {
      gestures.slide_under_mouse(socket_of(document.element_from_point(x, y)))
    },
    capture: true,
  )

  // It does say after a resize or a zoom. It also says as a press begins, which is too late to see.
  window.on_pointerover(event => {
    if hand.aim is none or event.pointer_type == "touch" or event.buttons != 0 { return }
    if socket_of(event.target?.as<Element>()) is some(socket) { gestures.slide_under_mouse(socket) }
  })
}

fn socket_of(element: Element?) -> Socket? { socket_id.parse((try element).id) }
