// The boards, moves and saves that several tests start from.
import ./board { Board, Move }
import ./record { Outcome }
import ./rivals { Rival }
import ./saved { Saved }
import ./stage { Socket }
import ./web { Arc, Coil }

pub fn board_with(amber: [Socket], blue: [Socket]) -> Board {
  coils = amber.map(socket => Coil { socket, owner: :amber })
    + blue.map(socket => Coil { socket, owner: :blue })
  Board.of(coils) else panic("the test's coils don't make a board")
}

pub fn pairs(arcs: [Arc]) -> List<(Socket, Socket)> {
  arcs.map(arc => (arc.low(), arc.high())).sorted()
}

fn four_times(moves: [Move]) -> List<Move> { moves + moves + moves + moves }

// From the first opening, Blue takes this 36 to 32. Amber's 14–55 is worth 4 throughout, and Blue's
// arc is worth 4 when it ends at 78, and 5 when it ends at 85.
pub fn sample_duel() -> List<Move> {
  four_times([:shift(30, 21), :shift(78, 85), :shift(21, 30), :shift(85, 78)])
}

// Blue begins this one, and Amber takes it 36 to 32.
pub fn return_duel() -> List<Move> {
  four_times([:shift(62, 71), :shift(14, 7), :shift(71, 62), :shift(7, 14)])
}

// Amber's last move breaks Blue's arc, which makes that 36 to 28.
pub fn winning_return_duel() -> List<Move> { return_duel()[..15] + [Move.plant(59)] }

// After the sample duel, this gives Amber that outcome. In the loss, Blue's last move breaks 14–55.
pub fn second_duel(outcome: Outcome) -> List<Move> {
  match outcome {
    :won => winning_return_duel()
    :drawn => return_duel()
    :lost => return_duel()[..14] + [Move.plant(33), Move.plant(1)]
  }
}

// A match whose first duel was the sample duel, and whose second hasn't begun.
pub fn between_duels(rival: Rival) -> Saved {
  Saved { rival, moves: sample_duel(), match_id: "a match" }
}

pub fn plantings(sockets: [Socket]) -> List<Move> { sockets.map(socket => Move.plant(socket)) }

// These leave Amber to move in a huddle, where a preview can make or undo many ties.
pub fn huddle() -> List<Move> { plantings([45, 46, 35, 57, 47, 36, 56, 58]) }

// A number alone is a planting, and 62>58 moves 62 to 58.
pub fn moves_in(text: Str) -> List<Move> {
  text.split(' ')
    .list()
    .map(word => match word.split('>').list().filter_map(part => part.to_int()) {
      [to] => Move.plant(to)
      [from, to] => Move.shift(from, to)
      else => panic("that isn't a move")
    })
}

// Blue begins this one from the fourth opening, and has its last move to make.
pub fn close_duel() -> List<Move> {
  moves_in("37 44 58 25 54 62>21 49 12 30>57 56 65>29 21>82 54>78 56>73")
}
