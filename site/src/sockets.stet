// The unseen buttons that lie over the stage, one for each socket.
import ./current
import ./gestures
import ./hand
import ./mouse
import ./picture
import ./rivals
import ./socket_id
import ./stage { Socket }

pub view SocketButtons() {
  <div
    role="group"
    aria-label="The stage"
    on.pointermove={mouse.move_in_box(event)}
    on.pointerleave={mouse.leave_stage(event)}
  >
    for socket in stage.sockets { <SocketButton socket={socket}/> }
  </div>
}

fn label(socket: Socket) -> Text {
  owner = current.board.owner_at(socket) else return "Socket {socket}"
  "Socket {socket}, {rivals.possessive(current.rival, owner)} coil"
}

view SocketButton(socket: Socket) {
  live center = picture.center(socket)

  <button
    id={socket_id.of(socket)}
    class="plain"
    class.hinted={hand.hinted == socket}
    class.own={hand.can_lift(socket)}
    style.left="{50.0 + 100.0 * @center.x / picture.width}%"
    style.top="{50.0 + 100.0 * @center.y / picture.height}%"
    aria-label={label(socket)}
    aria-pressed={if hand.can_lift(socket) { some(hand.lifted == socket) } else { none }}
    tabindex={if gestures.cursor == socket { 0 } else { -1 }}
    on.pointerdown={gestures.pointer_down(socket, event)}
    on.pointermove={
      gestures.drag(socket, event)
      mouse.move_on_socket(socket, event)
    }
    on.pointerup={gestures.pointer_up(socket, event)}
    on.pointercancel={gestures.pointer_cancel(event)}
    on.lostpointercapture={gestures.pointer_cancel(event)}
    on.click={gestures.click(socket, event)}
    on.focus={gestures.focus(socket)}
    on.blur={gestures.blur(socket)}
    on.keydown={gestures.key_down(socket, event)}
  ></button>
}
