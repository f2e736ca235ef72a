// What a person is in the middle of doing: the coil that they've lifted, and where they're aiming.
import ./board { Move }
import ./duel
import ./stage { Socket }

pub var lifted: Socket? = none

// A coil that was lifted may not be there once the board has changed.
task empty_hand {
  restart on duel.game

  put_back()
}

pub fn put_back() { @lifted = none }

fn move_to(socket: Socket) -> Move {
  if @lifted is some(from) { :shift(from, socket) } else { :plant(socket) }
}

pub fn can_lift(socket: Socket) -> Bool {
  duel.is_persons_turn and duel.board.owner_at(socket) == duel.game.to_move()
}

// Lifts one's own coil, puts it back, or plays to an empty socket.
pub fn choose(socket: Socket) {
  if @lifted == socket {
    put_back()
  } else if can_lift(socket) {
    @lifted = socket
  } else {
    duel.play(move_to(socket))
  }
}
