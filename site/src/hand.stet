// What a person is in the middle of doing: the coil that they've lifted, and where they're aiming.
import ./board { Board, Move }
import ./current
import ./opponent
import ./pinch
import ./socket_id
import ./stage { Socket }
import ./ties { ties_in }
import ./web { Arc }

// A move that's being considered, and the board that it would leave.
pub data Preview { move: Move, board: Board }

pub type Aimer = mouse | keys | finger | hint

// An aim has settled once it has stayed on a move this long.
pub const settling_time = 70ms

pub var lifted: Socket? = none

// The socket that's aimed at, even while the page thinks.
pub var aim: Socket? = none

// What aimed last, which decides what can move that aim or take it away.
pub var aimer = Aimer.mouse

// The socket that a hint chose, which stays marked while the pointer makes its way there.
pub var hinted: Socket? = none

pub live preview: Preview? = if current.is_persons_turn { try_out(@aim) } else { none }

// The arcs that the previewed move would break, and those that it would make. The stage, the harp
// and the sound all go by these.
pub live doomed: List<Arc> = current.board.arcs_missing_from(@preview?.board else current.board)
pub live fresh: List<Arc> = (@preview?.board else current.board).arcs_missing_from(current.board)

// The ties are those of the move that's being previewed, so that none comes as a surprise.
pub live ties = ties_in(@preview?.board else current.board)

fn try_out(socket: Socket?) -> Preview? {
  move = move_to(try socket)
  Preview { move, board: try current.board.after(current.duel.to_move(), move) }
}

// A coil that was lifted may not be there once the board has changed. None can be lifted while the
// page thinks, so its reply leaves the hand alone, and the aim is then previewed on the new web.
task empty_hand {
  restart on current.persons_turns

  put_back()
}

pub fn put_back() {
  @lifted = none
  @aim = none
  @hinted = none
}

pub fn aim_at(socket: Socket?, source: Aimer) {
  @aim = socket
  @aimer = source
}

fn move_to(socket: Socket) -> Move {
  if @lifted is some(from) { :shift(from, socket) } else { :plant(socket) }
}

pub fn can_lift(socket: Socket) -> Bool {
  current.is_persons_turn and current.board.owner_at(socket) == current.duel.to_move()
}

pub fn lift(socket: Socket) {
  if can_lift(socket) { @lifted = socket }
}

// Every move that a person makes goes through here.
pub fn play(move: Move) {
  claim before current.play(_) { not pinch.is_under_way }

  if not pinch.is_under_way { current.play(move) }
}

// Whether a click on this socket would make a move that isn't being previewed.
pub fn needs_preview(socket: Socket) -> Bool {
  current.is_persons_turn and @aim != socket and try_out(socket) is not none
}

// Whether a click on this socket would make a move, and not the one that was shown.
pub fn strays_from(socket: Socket, shown: Move?) -> Bool {
  shown is some(move) and move != move_to(socket) and try_out(socket) is not none
}

// Lines up the move that gains the most at once, and leaves it to the person to make.
pub fn suggest() {
  if not current.is_persons_turn { return }
  move = opponent.choose(current.duel, :thorough, current.duel.turns.size) else return
  current.take_hint()
  @lifted = move.source()
  aim_at(move.target(), :hint)
  @hinted = move.target()
  Window.focus(socket_id.of(move.target()))
}

// A click or a tap lifts one's own coil, puts it back, or plays to an empty socket.
pub fn click_on(socket: Socket) {
  if can_lift(socket) {
    lift_or_put_back(socket)
  } else if try_out(socket) is some(trial) {
    play(trial.move)
  }
}

// Enter or Space plays the move that's previewed, wherever it is. With none, it only lines one up
// at this socket.
pub fn press_key_on(socket: Socket) {
  claim before current.play(move) { move == old @preview?.move }

  if @preview is some(preview) {
    play(preview.move)
  } else if can_lift(socket) {
    lift_or_put_back(socket)
  } else if needs_preview(socket) {
    aim_at(socket, :keys)
  }
}

// The end of a drag sets the lifted coil down where it's aimed, or puts it back if it can't go
// there.
pub fn end_drag() {
  claim before current.play(move) { move == old @preview?.move }

  if @preview is some(preview) { play(preview.move) }
  put_back()
}

fn lift_or_put_back(socket: Socket) {
  was_lifted = @lifted == socket
  put_back()
  if not was_lifted { @lifted = socket }
}
