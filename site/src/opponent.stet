// The page's players. Each judges a move by making it, and looking at the whole rewired web.
import random
import ./board { Board, Move, has_a_move }
import ./duel { Duel }
import ./web { Player }

pub type Skill = glancing | thorough | farsighted

// How many moves a glancing player tries.
const glance_size = 12

// How many of its best moves a farsighted player tries every reply to.
const shortlist_size = 24

// A move, and the board that it would leave.
pub data Trial { move: Move, board: Board }

// The seed decides between moves that are equally good. It's none once the duel is over.
pub fn choose(duel: Duel, skill: Skill, seed: Int) -> Move? {
  claim (result is none) == duel.is_over()

  // It never cheats.
  claim if result is some(move) { duel.board().allows(duel.to_move(), move) }

  // Unless it looks further ahead, it plays the best of the moves that it tries.
  claim if result is some(move) and (skill != :farsighted or duel.is_last_move()) {
    every other in moves_to_try(duel.board(), duel.to_move(), skill, seed) {
      gain(duel, other) <= gain(duel, move)
    }
  }

  claim if result is some(move) and skill == :thorough {
    every other: Move {
      if duel.board().allows(duel.to_move(), other) { gain(duel, other) <= gain(duel, move) }
    }
  }

  // A farsighted player takes, of the 24 moves that gain the most, one with the best outlook.
  // endgame.stet proves from this that its last move goes by the final score.
  claim if result is some(move) and skill == :farsighted and duel.has_a_reply() {
    if best_first(duel, skill, seed) returns trials {
      any i, chosen in trials {
        i < 24 and chosen.move == move and every j, other in trials {
          j >= 24 or outlook(duel, other.board) <= outlook(duel, chosen.board)
        }
      }
    }
  }

  if duel.is_over() { return none }
  var trials = best_first(duel, skill, seed)
  if skill != :farsighted or duel.turns_left() == 1 { return trials.first()?.move }
  trials.truncate(shortlist_size)
  trials.max_by(trial => outlook(duel, trial.board))?.move
}

// The moves that a player of this skill tries, with the greatest gain first.
pub fn best_first(duel: Duel, skill: Skill, seed: Int) -> List<Trial> {
  spec tried = moves_to_try(duel.board(), duel.to_move(), skill, seed)
  claim result.size == tried.size
  claim every move in tried {
    any trial in result { trial.move == move }
  }

  claim every trial in result {
    duel.board().after(duel.to_move(), trial.move) == trial.board
  }

  claim every i, earlier in result {
    every j, later in result { i >= j or gain(duel, earlier.move) >= gain(duel, later.move) }
  }

  (board, player, is_last) = (duel.board(), duel.to_move(), duel.turns_left() == 1)
  var trials = try_each(board, player, moves_to_try(board, player, skill, seed))
  trials.sort_by(trial => -margin(trial.board, player, is_last))
  trials
}

fn moves_to_try(board: Board, player: Player, skill: Skill, seed: Int) -> List<Move> {
  claim result.size > 0 and every move in result { board.allows(player, move) }
  claim if skill != :glancing {
    every move: Move { result.has(move) == board.allows(player, move) }
  }

  claim if skill == :glancing { result.size == min(12, board.allowed_moves(player).size) }

  proof has_a_move(board, player)
  var moves = board.allowed_moves(player)
  var dice = random.new(seed)
  dice.shuffle(edit moves)
  if skill == :glancing { moves.truncate(glance_size) }
  moves
}

fn try_each(board: Board, player: Player, moves: [Move]) -> List<Trial> {
  proved require every move in moves { board.allows(player, move) }
  claim result.size == moves.size
  claim every i, trial in result {
    trial.move == moves[i] and trial.board.coils == board.coils_after(player, trial.move)
  }

  claim every trial in result { board.after(player, trial.move) == trial.board }

  moves.map(move => Trial {
    move,
    board: board.after(player, move) else panic("the move is allowed"),
  })
}

// How far ahead the player's arcs are. After the last move of the duel, only the rival's score.
fn margin(board: Board, player: Player, is_last: Bool) -> Int {
  (if is_last { 0 } else { board.worth(player) }) - board.worth(player.rival())
}

// The claims' own definition of that margin, for a move: how far ahead the player's arcs would be
// in the fully rewired web. After the last move of the duel, only the rival's arcs score.
pub spec fn gain(duel: Duel, move: Move) -> Int {
  player = duel.to_move()
  rewired = duel.board().after(player, move) else return 0
  own = if duel.is_last_move() { 0 } else { rewired.worth(player) }
  own - rewired.worth(player.rival())
}

// How the player to move would stand after leaving this board, and the most harmful reply.
pub fn outlook(duel: Duel, board: Board) -> Int {
  spec rival = duel.to_move().rival()
  claim every move: Move {
    if board.after(rival, move) is some(next) { result <= standing(duel, board, next) }
  }

  claim any move: Move {
    board.after(rival, move) is some(next) and result == standing(duel, board, next)
  }

  (player, is_ending) = (duel.to_move(), duel.turns_left() == 2)
  proof has_a_move(board, player.rival())
  replies = try_each(board, player.rival(), board.allowed_moves(player.rival()))
  standings = replies.map(reply => {
    left = if is_ending { 0 } else { margin(reply.board, player, false) }
    2 * reply.board.worth(player) + left
  })

  (standings.min() else 0) - 2 * board.worth(player.rival())
}

// What the player has gained on the rival once the reply is made. Points that have been scored
// count double, since the arcs that are left may yet be broken. If the reply ends the duel, those
// arcs never score.
pub spec fn standing(duel: Duel, board: Board, replied: Board) -> Int {
  player = duel.to_move()
  scored = replied.worth(player) - board.worth(player.rival())
  left = replied.worth(player) - replied.worth(player.rival())
  2 * scored + if duel.reply_is_last() { 0 } else { left }
}
