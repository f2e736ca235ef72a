// Turns clicks, drags, taps and keys on the stage's buttons into what the hand does.
import ./duel
import ./hand
import ./picture { Point }
import ./stage { Direction, Socket }

// A press only becomes a drag this far from its socket, so that an unsteady click is still a click.
const drag_distance: F64 = 0.75 * picture.step

// The id of the pointer that's down.
var pressing: Int? = none

// The browser sends a click after a drag too, which mustn't count as a second move.
var has_dragged = false

// A finger can't hover, so its first tap on a socket previews the move, and its second makes it.
var is_touching = false
pub live needs_second_tap = @is_touching and not @has_dragged

// The one socket that Tab stops at.
pub var cursor: Socket = stage.middle

// A button hears its pointer even outside its edges, and gives the position from its own corner.
fn position(socket: Socket, event: PointerEvent) -> Point {
  center = picture.center(socket)
  Point {
    x: center.x + (event.x / event.width - 0.5) * picture.step,
    y: center.y + (event.y / event.height - 0.5) * picture.row_height,
  }
}

pub fn pointer_down(event: PointerEvent) {
  is_second_finger = @pressing is not none and @pressing != event.id and @has_dragged
  if event.button != 0 or is_second_finger { return }
  @pressing = event.id
  @has_dragged = false
  @is_touching = event.touch
}

pub fn pointer_move(socket: Socket, event: PointerEvent) {
  if @pressing == event.id {
    drag(socket, position(socket, event))
  } else if @pressing is none and not event.touch {
    @is_touching = false
    hand.aim_at(socket)
  }
}

fn drag(origin: Socket, point: Point) {
  if not @has_dragged and point.distance_to(picture.center(origin)) > drag_distance {
    @has_dragged = true
    hand.lift(origin)
  }

  if @has_dragged {
    hand.aim_at(if hand.lifted == origin { picture.socket_at(point) } else { none })
  }
}

pub fn pointer_up(socket: Socket, event: PointerEvent) {
  if @pressing != event.id { return }
  @pressing = none
  if @has_dragged and hand.lifted == socket { hand.drop() }
}

pub fn pointer_cancel(event: PointerEvent) {
  if @pressing != event.id { return }
  @pressing = none
  if @has_dragged { hand.put_back() }
}

pub fn pointer_leave(event: PointerEvent) {
  if not event.touch { hand.aim_at(none) }
}

pub fn click(socket: Socket, event: PointerEvent) {
  // A screen reader may click with no pointer, which like a finger hasn't aimed first.
  has_pointer = event.click_count > 0
  if @has_dragged and has_pointer { return }
  if (@is_touching or not has_pointer) and hand.needs_preview(socket) {
    hand.aim_at(socket)
  } else {
    hand.choose(socket)
  }
}

pub fn focus(socket: Socket) {
  @cursor = socket
  if not @is_touching { hand.aim_at(socket) }
}

pub fn blur(socket: Socket) {
  if hand.preview?.move.target() == socket { hand.aim_at(none) }
}

table arrow_direction(key: Str) -> Direction? {
  "ArrowLeft"  => some(:left)
  "ArrowRight" => some(:right)
  "ArrowUp"    => some(:up)
  "ArrowDown"  => some(:down)
  else         => none
}

pub fn key_down(socket: Socket, event: KeyEvent) {
  // A key never plays a move that isn't being previewed.
  claim never uses duel.play except [hand.confirm]

  if event.alt or event.ctrl or event.meta { return }
  if arrow_direction(event.key) is some(direction) {
    @is_touching = false
    Window.focus("socket-{stage.neighbor(socket, direction) else socket}")
  } else if event.key is "Enter" | " " {
    @is_touching = false
    if not event.repeat { hand.confirm(socket) }
  } else {
    return
  }

  // The browser would scroll, or click the socket that has the focus.
  event.prevent_default()
}
