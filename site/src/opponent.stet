// The page's players. Each judges a move by making it, and looking at the whole rewired web.
import random
import ./board { Board, Move, has_a_move }
import ./game { Game }
import ./web { Player }

pub type Skill = glancing | thorough | farsighted

// How many moves a glancing player tries.
const glance_size = 12

// How many of its best moves a farsighted player tries every reply to.
const shortlist_size = 24

// A move, and the board that it would leave.
data Trial { move: Move, board: Board }

// How far ahead the player's arcs would be in the fully rewired web. After the last move of the
// duel, only the rival's arcs score.
pub spec fn gain(game: Game, move: Move) -> Int {
  player = game.to_move()
  rewired = game.board().after(player, move) else return 0
  own = if game.is_last_move() { 0 } else { rewired.worth(player) }
  own - rewired.worth(player.rival())
}

// How far the mover's score would be ahead after this move and this reply, if both are allowed.
spec fn lead_after(game: Game, move: Move, reply: Move) -> Int? {
  opaque

  lead_of(try game.after(move)?.after(reply), game.to_move())
}

spec fn lead_of(game: Game, player: Player) -> Int {
  game.earned(player) - game.earned(player.rival())
}

// No reply to the move leaves the mover less far ahead than this.
spec fn is_sure_of(game: Game, move: Move, lead: Int) -> Bool {
  opaque

  every reply: Move {
    if lead_after(game, move, reply) is some(reached) { reached >= lead }
  }
}

// The move is sure of every lead that the other is.
spec fn is_as_sure(game: Game, move: Move, other: Move) -> Bool {
  opaque

  every lead: Int {
    is_sure_of(game, move, lead) or not is_sure_of(game, other, lead)
  }
}

// The seed decides between moves that are equally good. It's none once the duel is over.
pub fn choose(game: Game, skill: Skill, seed: Int) -> Move? {
  claim (result is none) == game.is_over()

  // It never cheats.
  claim if result is some(move) { game.board().allows(game.to_move(), move) }

  // Unless it looks further ahead, it plays the best of the moves that it tries.
  claim if result is some(move) and (skill != :farsighted or game.is_last_move()) {
    every other in moves_to_try(game.board(), game.to_move(), skill, seed) {
      gain(game, other) <= gain(game, move)
    }
  }

  claim if result is some(move) and skill == :thorough {
    every other: Move {
      if game.board().allows(game.to_move(), other) { gain(game, other) <= gain(game, move) }
    }
  }

  // A farsighted player takes, of the 24 moves that gain the most, one with the best outlook.
  claim if result is some(move) and skill == :farsighted and game.has_a_reply() {
    if best_first(game, skill, seed) returns trials {
      any i, chosen in trials {
        i < 24 and chosen.move == move and every j, other in trials {
          j >= 24 or outlook(game, other.board) <= outlook(game, chosen.board)
        }
      }
    }
  }

  // With only the reply left, none of those 24 is sure of a better final margin than its own move.
  claim if result is some(move) and skill == :farsighted and game.reply_is_last() {
    if best_first(game, skill, seed) returns trials {
      every j, other in trials { j >= 24 or is_as_sure(game, move, other.move) }
    }
  }

  if game.is_over() { return none }
  var trials = best_first(game, skill, seed)
  if skill != :farsighted or game.turns_left() == 1 { return trials.first()?.move }
  trials.truncate(shortlist_size)
  chosen = try trials.max_by(trial => outlook(game, trial.board))
  if game.turns_left() == 2 {
    prove every other in trials { is_as_sure(game, chosen.move, other.move) } by {
      outlook_ranks_endings(game, chosen, other)
    }
  }

  chosen.move
}

// The moves that a player of this skill tries, with the greatest gain first.
fn best_first(game: Game, skill: Skill, seed: Int) -> List<Trial> {
  spec tried = moves_to_try(game.board(), game.to_move(), skill, seed)
  claim result.size == tried.size
  claim every move in tried {
    any trial in result { trial.move == move }
  }

  claim every trial in result {
    game.board().after(game.to_move(), trial.move) == trial.board
  }

  claim every i, earlier in result {
    every j, later in result { i >= j or gain(game, earlier.move) >= gain(game, later.move) }
  }

  (board, player, is_last) = (game.board(), game.to_move(), game.turns_left() == 1)
  var trials = try_each(board, player, moves_to_try(board, player, skill, seed))
  trials.sort_by(trial => -margin(trial.board, player, is_last))
  trials
}

fn moves_to_try(board: Board, player: Player, skill: Skill, seed: Int) -> List<Move> {
  claim result.size > 0 and every move in result { board.allows(player, move) }
  claim if skill != :glancing {
    every move: Move { result.has(move) == board.allows(player, move) }
  }

  claim if skill == :glancing { result.size == min(12, board.allowed_moves(player).size) }

  proof has_a_move(board, player)
  var moves = board.allowed_moves(player)
  var dice = random.new(seed)
  dice.shuffle(edit moves)
  if skill == :glancing { moves.truncate(glance_size) }
  moves
}

fn try_each(board: Board, player: Player, moves: [Move]) -> List<Trial> {
  proved require every move in moves { board.allows(player, move) }
  claim result.size == moves.size
  claim every i, trial in result {
    trial.move == moves[i] and trial.board.coils == board.coils_after(player, trial.move)
  }

  claim every trial in result { board.after(player, trial.move) == trial.board }

  moves.map(move => Trial {
    move,
    board: board.after(player, move) else panic("the move is allowed"),
  })
}

// How far ahead the player's arcs are. After the last move of the duel, only the rival's score.
fn margin(board: Board, player: Player, is_last: Bool) -> Int {
  (if is_last { 0 } else { board.worth(player) }) - board.worth(player.rival())
}

// How the player to move would stand after leaving this board, and the most harmful reply.
fn outlook(game: Game, board: Board) -> Int {
  spec rival = game.to_move().rival()
  claim every move: Move {
    if board.after(rival, move) is some(next) { result <= standing(game, board, next) }
  }

  claim any move: Move {
    board.after(rival, move) is some(next) and result == standing(game, board, next)
  }

  (player, is_ending) = (game.to_move(), game.turns_left() == 2)
  proof has_a_move(board, player.rival())
  replies = try_each(board, player.rival(), board.allowed_moves(player.rival()))
  standings = replies.map(reply => {
    left = if is_ending { 0 } else { margin(reply.board, player, false) }
    2 * reply.board.worth(player) + left
  })

  (standings.min() else 0) - 2 * board.worth(player.rival())
}

// What the player has gained on the rival once the reply is made. Points that have been scored
// count double, since the arcs that are left may yet be broken. If the reply ends the duel, those
// arcs never score.
spec fn standing(game: Game, board: Board, replied: Board) -> Int {
  player = game.to_move()
  scored = replied.worth(player) - board.worth(player.rival())
  left = replied.worth(player) - replied.worth(player.rival())
  2 * scored + if game.reply_is_last() { 0 } else { left }
}

// With only the reply left, the better outlook has the better final margin.
proof fn outlook_ranks_endings(game: Game, better: Trial, worse: Trial) {
  require game.reply_is_last()
  require game.board().after(game.to_move(), better.move) == better.board
  require game.board().after(game.to_move(), worse.move) == worse.board
  require outlook(game, worse.board) <= outlook(game, better.board)
  claim is_as_sure(game, better.move, worse.move)

  prove every lead: Int {
    is_sure_of(game, better.move, lead) or not is_sure_of(game, worse.move, lead)
  } by {
    // Each move is sure of just the leads that its outlook reaches.
    outlook_is_sure(game, better, lead)
    outlook_is_sure(game, worse, lead)
  }
}

// With only the reply left, a move's outlook says just which final leads it's sure of.
proof fn outlook_is_sure(game: Game, trial: Trial, lead: Int) {
  require game.reply_is_last()
  require game.board().after(game.to_move(), trial.move) == trial.board
  claim is_sure_of(game, trial.move, lead)
    == (2 * (lead - lead_of(game, game.to_move())) <= outlook(game, trial.board))

  prove every reply: Move { standing_is_final(game, trial, reply) } by {
    standing_foretells(game, trial, reply)
  }
}

// The standing after the duel's last reply is twice what the two moves add to the player's lead.
spec fn standing_is_final(game: Game, trial: Trial, reply: Move) -> Bool {
  player = game.to_move()
  ending = lead_after(game, trial.move, reply)
  replied = trial.board.after(player.rival(), reply) else return ending is none
  ending is some(lead)
    and 2 * (lead - lead_of(game, player)) == standing(game, trial.board, replied)
}

proof fn standing_foretells(game: Game, trial: Trial, reply: Move) {
  require game.reply_is_last()
  require game.board().after(game.to_move(), trial.move) == trial.board
  claim standing_is_final(game, trial, reply)
}
