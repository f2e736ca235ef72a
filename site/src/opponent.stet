// The page's players. Each judges a move by making it, and looking at the whole rewired web.
import random
import ./board { Board, Move }
import ./game { Game, turn_count }
import ./stage { Socket }
import ./web { Player }

pub type Skill = glancing | thorough | farsighted

// How many moves a glancing player tries.
const glance_size = 12

// How many of its best moves a farsighted player tries every reply to.
const shortlist_size = 24

// A move, and the board that it would leave.
data Trial { move: Move, board: Board }

// The seed decides between moves that are equally good. It's none once the duel is over.
pub fn choose(game: Game, skill: Skill, seed: Int) -> Move? {
  // It never cheats.
  claim if result is some(move) { game.board().allows(game.to_move(), move) }

  if game.is_over() { return none }
  (board, player, is_last) = (game.board(), game.to_move(), game.turns.size == turn_count - 1)
  var moves = allowed_moves(board, player)
  var dice = random.new(seed)
  dice.shuffle(edit moves)
  if skill == :glancing { moves.truncate(glance_size) }
  var trials = try_each(board, player, moves)
  trials.sort_by(trial => -margin(trial.board, player, is_last))
  if skill != :farsighted or is_last { return trials.first()?.move }
  trials.truncate(shortlist_size)
  trials.max_by(trial => outlook(trial.board, player))?.move
}

fn allowed_moves(board: Board, player: Player) -> List<Move> {
  claim every move: Move { result.has(move) == board.allows(player, move) }

  var moves = List<Move>()
  for number in 1..stage.socket_count + 1 {
    invariant every move: Move {
      moves.has(move) == (move.target() < number and board.allows(player, move))
    }

    moves.append(moves_to(board, player, number))
  }

  moves
}

fn moves_to(board: Board, player: Player, to: Socket) -> List<Move> {
  claim every move: Move {
    result.has(move) == (move.target() == to and board.allows(player, move))
  }

  if board.owner_at(to) is not none { return [] }
  var moves =
    board.coils.filter(coil => coil.owner == player).map(coil => Move.shift(coil.socket, to))
  if board.spare_coils(player) > 0 { moves.push(:plant(to)) }
  moves
}

fn try_each(board: Board, player: Player, moves: [Move]) -> List<Trial> {
  proved require every move in moves { board.allows(player, move) }
  claim result.size == moves.size
  claim every i, trial in result {
    trial.move == moves[i] and trial.board.coils == board.coils_after(player, trial.move)
  }

  moves.map(move => Trial {
    move,
    board: board.after(player, move) else panic("the move is allowed"),
  })
}

// How far ahead the player's arcs are. After the last move of the duel, only the rival's score.
fn margin(board: Board, player: Player, is_last: Bool) -> Int {
  (if is_last { 0 } else { board.worth(player) }) - board.worth(player.rival())
}

// How the player stands after the most harmful reply. Points that will have been scored by then
// count double, since the arcs that are left may yet be broken.
fn outlook(board: Board, player: Player) -> Int {
  replies = try_each(board, player.rival(), allowed_moves(board, player.rival()))
  worst =
    replies.map(reply => 2 * reply.board.worth(player) + margin(reply.board, player, false)).min()
  (worst else 0) - 2 * board.worth(player.rival())
}
