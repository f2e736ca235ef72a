// Turns clicks, drags, taps and keys on the stage's buttons into what the hand does. A mouse
// that only hovers is in mouse.stet.
import ./board { Move }
import ./current
import ./hand { Aimer }
import ./picture { Point }
import ./pinch
import ./socket_id
import ./stage { Direction, Socket }

// A press only becomes a drag this far from its socket, so that an unsteady click is still a click.
const drag_distance: F64 = 0.75 * picture.step

// All that's known of one press of the mouse or a finger.
data Press {
  // Its pointer's id, for as long as that's down.
  pointer: Int? = none,
  // The move that was being previewed as it began, before it aimed at its own.
  shown: Move? = none,
  has_dragged: Bool = false,
  // It began while the page was thinking, or a pinch has overlapped it. So it plays nothing, even
  // if it ends after the reply or the pinch.
  is_void: Bool = false,
}

// The browser sends a click after a drag too, which mustn't count as a second move.
fn Press.is_a_click(self) -> Bool { not @has_dragged and not @is_void }

// The latest press. It's kept until the next begins, since its click comes after it has ended.
var press = Press {}
pub live is_pressed = @press.pointer is not none
pub live is_dragging = @is_pressed and @press.has_dragged

// A finger can't hover, so its first tap on a socket previews the move, and its second makes it.
// The stage works that way from a finger's press until the mouse or a key is used on it. That can
// span many presses and many aims, such as Hint's, so it isn't what `hand.aimer` says.
var is_in_touch_mode = false
pub live needs_second_tap = @is_in_touch_mode and not @press.has_dragged

pub fn leave_touch_mode() { @is_in_touch_mode = false }

// The one socket that Tab stops at.
pub var cursor: Socket = stage.middle

// A button hears its pointer even outside its edges, and gives the position from its own corner.
fn position(socket: Socket, event: PointerEvent) -> Point {
  center = picture.center(socket)
  Point {
    x: center.x + (event.x / event.width - 0.5) * picture.step,
    y: center.y + (event.y / event.height - 0.5) * picture.row_height,
  }
}

pub fn pointer_down(socket: Socket, event: PointerEvent) {
  is_second_pointer = @is_dragging and @press.pointer != event.id
  if event.button != 0 or is_second_pointer or pinch.is_under_way { return }
  @press = Press { pointer: event.id, shown: hand.preview?.move, is_void: current.is_pages_turn }
  @is_in_touch_mode = event.touch
  if not event.touch {
    hand.aim_at(socket, :mouse)
  } else if hand.aimer is :mouse | :keys {
    // A first tap only previews, even where something else was aiming.
    hand.aim_at(none, :finger)
  }
}

pub fn drag(origin: Socket, event: PointerEvent) {
  if @press.pointer != event.id { return }
  point = position(origin, event)
  if not @press.has_dragged and point.distance_to(picture.center(origin)) > drag_distance {
    @press.has_dragged = true
    if not @press.is_void { hand.lift(origin) }
  }

  if @press.has_dragged {
    is_aiming = hand.lifted == origin or (@press.is_void and not @is_in_touch_mode)
    target = if is_aiming { picture.socket_at(point) } else { none }
    hand.aim_at(target, if @is_in_touch_mode { :finger } else { :mouse })
  }
}

pub fn pointer_up(socket: Socket, event: PointerEvent) {
  if @press.pointer != event.id { return }
  @press.pointer = none
  if @press.has_dragged and hand.lifted == socket { hand.end_drag() }
}

pub fn pointer_cancel(event: PointerEvent) {
  if @press.pointer == event.id { abandon_press() }
}

fn abandon_press() {
  @press.pointer = none
  if @press.has_dragged { hand.put_back() }
}

task give_way_to_a_pinch {
  run while pinch.is_under_way

  @press.is_void = true
  if @is_pressed { abandon_press() }
}

pub fn click(socket: Socket, event: PointerEvent) {
  // A click never plays one move while another is being previewed.
  claim before current.play(move) { old hand.preview is none or move == old hand.preview?.move }

  // Nor if another was as its press began.
  claim before current.play(move) {
    event.click_count <= 0 or old @press.shown is none or move == old @press.shown
  }

  // A screen reader may click with no pointer, which like a finger hasn't aimed first.
  has_pointer = event.click_count > 0
  if has_pointer and not @press.is_a_click() { return }
  aimer: Aimer = if not has_pointer { :keys } else if @is_in_touch_mode { :finger } else { :mouse }
  is_surprise = hand.strays_from(socket, hand.preview?.move)
    or (has_pointer and hand.strays_from(socket, @press.shown))
  @press.shown = none
  if is_surprise or (aimer != :mouse and hand.needs_preview(socket)) {
    hand.aim_at(socket, aimer)
  } else {
    hand.click_on(socket)
  }
}

pub fn focus(socket: Socket) {
  @cursor = socket

  // A click or a hint brings the focus to where it has already aimed.
  if not @is_in_touch_mode and hand.aim != socket { hand.aim_at(socket, :keys) }
}

pub fn blur(socket: Socket) {
  if hand.aim == socket and hand.aimer != :mouse { hand.aim_at(none, :keys) }
}

table arrow_direction(key: Str) -> Direction? {
  "ArrowLeft"  => some(:left)
  "ArrowRight" => some(:right)
  "ArrowUp"    => some(:up)
  "ArrowDown"  => some(:down)
  else         => none
}

pub fn key_down(socket: Socket, event: KeyEvent) {
  // A key never plays a move that isn't being previewed.
  claim never uses current.play except [hand.press_key_on]

  if event.alt or event.ctrl or event.meta { return }
  if arrow_direction(event.key) is some(direction) {
    leave_touch_mode()
    reached = stage.neighbor(socket, direction) else socket
    hand.aim_at(reached, :keys)
    Window.focus(socket_id.of(reached))
  } else if event.key is "Enter" | " " {
    leave_touch_mode()
    if not event.repeat { hand.press_key_on(socket) }
  } else {
    return
  }

  // The browser would scroll, or click the socket that has the focus.
  event.prevent_default()
}
