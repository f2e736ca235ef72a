// Turns clicks, drags, taps and keys on the stage's buttons into what the hand does.
import ./board { Move }
import ./duel
import ./hand { Aimer }
import ./picture { Point }
import ./pinch
import ./socket_id
import ./stage { Direction, Socket }

// A press only becomes a drag this far from its socket, so that an unsteady click is still a click.
const drag_distance: F64 = 0.75 * picture.step

// The id of the pointer that's down.
var pressing: Int? = none

// The browser sends a click after a drag too, which mustn't count as a second move.
var has_dragged = false

// A press that began while the page was thinking plays nothing, even if it ends after the reply.
var is_early = false

// Nor does one that a pinch has overlapped, even if it ends after the pinch.
var is_pinched = false

// The move that was being previewed as the press began, before the press aimed at its own.
var shown_at_press: Move? = none

// A finger can't hover, so its first tap on a socket previews the move, and its second makes it.
var is_touching = false
pub live needs_second_tap = @is_touching and not @has_dragged

// The one socket that Tab stops at.
pub var cursor: Socket = stage.middle

// A button hears its pointer even outside its edges, and gives the position from its own corner.
fn position(socket: Socket, event: PointerEvent) -> Point {
  center = picture.center(socket)
  Point {
    x: center.x + (event.x / event.width - 0.5) * picture.step,
    y: center.y + (event.y / event.height - 0.5) * picture.row_height,
  }
}

pub fn pointer_down(socket: Socket, event: PointerEvent) {
  is_second_pointer = @pressing is not none and @pressing != event.id and @has_dragged
  if event.button != 0 or is_second_pointer or pinch.is_under_way { return }
  @pressing = event.id
  @is_pinched = false
  @has_dragged = false
  @is_early = duel.is_pages_turn
  @shown_at_press = hand.preview?.move
  @is_touching = event.touch
  if not event.touch {
    hand.aim_at(socket, :mouse)
  } else if hand.aimer is :mouse | :keys {
    // A first tap only previews, even where something else was aiming.
    hand.aim_at(none, :finger)
  }
}

pub fn pointer_move(socket: Socket, event: PointerEvent) {
  if @pressing == event.id {
    drag(socket, position(socket, event))
  } else if @pressing is none and not event.touch {
    @is_touching = false
    hand.aim_at(socket, :mouse)
  }
}

fn drag(origin: Socket, point: Point) {
  if not @has_dragged and point.distance_to(picture.center(origin)) > drag_distance {
    @has_dragged = true
    if not @is_early { hand.lift(origin) }
  }

  if @has_dragged {
    is_aiming = hand.lifted == origin or (@is_early and not @is_touching)
    target = if is_aiming { picture.socket_at(point) } else { none }
    hand.aim_at(target, if @is_touching { :finger } else { :mouse })
  }
}

pub fn pointer_up(socket: Socket, event: PointerEvent) {
  if @pressing != event.id { return }
  @pressing = none
  if @has_dragged and hand.lifted == socket { hand.end_drag() }
}

pub fn pointer_cancel(event: PointerEvent) {
  if @pressing == event.id { abandon_press() }
}

fn abandon_press() {
  @pressing = none
  if @has_dragged { hand.put_back() }
}

task give_way_to_a_pinch {
  run while pinch.is_under_way

  @is_pinched = true
  if @pressing is not none { abandon_press() }
}

pub fn pointer_leave(event: PointerEvent) {
  if not event.touch and hand.aimer == :mouse { hand.aim_at(none, :mouse) }
}

// The page has moved, and left this socket under the mouse. A drag hears of that as a move.
pub fn slide_under_mouse(socket: Socket?) {
  is_dragging = @pressing is not none and @has_dragged
  if hand.aimer == :mouse and not is_dragging { hand.aim_at(socket, :mouse) }
}

// The stage is a hexagon, so the corners of the box that holds its buttons are off it too.
pub fn pointer_move_in_box(event: PointerEvent) {
  if not event.target_is_self { return }
  point = Point {
    x: (event.x / event.width - 0.5) * picture.width,
    y: (event.y / event.height - 0.5) * picture.height,
  }

  if picture.socket_at(point) is none { pointer_leave(event) }
}

pub fn click(socket: Socket, event: PointerEvent) {
  // A click never plays one move while another is being previewed.
  claim before duel.play(move) { old hand.preview is none or move == old hand.preview?.move }

  // Nor if another was as its press began.
  claim before duel.play(move) {
    event.click_count <= 0 or old @shown_at_press is none or move == old @shown_at_press
  }

  // A screen reader may click with no pointer, which like a finger hasn't aimed first.
  has_pointer = event.click_count > 0
  if has_pointer and (@has_dragged or @is_early or @is_pinched) { return }
  aimer: Aimer = if not has_pointer { :keys } else if @is_touching { :finger } else { :mouse }
  is_surprise = hand.strays_from(socket, hand.preview?.move)
    or (has_pointer and hand.strays_from(socket, @shown_at_press))
  @shown_at_press = none
  if is_surprise or (aimer != :mouse and hand.needs_preview(socket)) {
    hand.aim_at(socket, aimer)
  } else {
    hand.click_on(socket)
  }
}

pub fn focus(socket: Socket) {
  @cursor = socket

  // A click or a hint brings the focus to where it has already aimed.
  if not @is_touching and hand.aim != socket { hand.aim_at(socket, :keys) }
}

pub fn blur(socket: Socket) {
  if hand.aim == socket and hand.aimer != :mouse { hand.aim_at(none, :keys) }
}

table arrow_direction(key: Str) -> Direction? {
  "ArrowLeft"  => some(:left)
  "ArrowRight" => some(:right)
  "ArrowUp"    => some(:up)
  "ArrowDown"  => some(:down)
  else         => none
}

pub fn key_down(socket: Socket, event: KeyEvent) {
  // A key never plays a move that isn't being previewed.
  claim never uses duel.play except [hand.press_key_on]

  if event.alt or event.ctrl or event.meta { return }
  if arrow_direction(event.key) is some(direction) {
    @is_touching = false
    reached = stage.neighbor(socket, direction) else socket
    hand.aim_at(reached, :keys)
    Window.focus(socket_id.of(reached))
  } else if event.key is "Enter" | " " {
    @is_touching = false
    if not event.repeat { hand.press_key_on(socket) }
  } else {
    return
  }

  // The browser would scroll, or click the socket that has the focus.
  event.prevent_default()
}
