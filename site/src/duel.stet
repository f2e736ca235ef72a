// A whole duel: whose turn it is, what each player has scored, and who has won.
//
// In each round the starter moves and then the other player does. A player's arcs score as soon as
// the rival has moved, so they always have to survive one reply. If both scored at the end of the
// round instead, the player who moves last would nearly always win.
import ./board { Board, Move }
import ./only_web
import ./web { Player }

pub const round_count = 8
pub const turn_count = 2 * round_count

// A move, and the board that it left.
pub data Turn { player: Player, move: Move, board: Board }

// What the other player scores when this turn ends.
pub fn Turn.payout(self) -> Int { @board.worth(@player.rival()) }

pub type Duel {
  pub readonly opening: Board,
  pub readonly starter: Player,
  pub readonly turns: List<Turn>,
}
  claim @turns.size <= turn_count
  // The players alternate, and the starter moves first in every round.
  claim every i, turn in @turns { (turn.player == @starter) == (i % 2 == 0) }
  // Each board comes from the one before it by an allowed move.
  claim every i, turn in @turns {
    follows(if i == 0 { @opening } else { @turns[i - 1].board }, turn)
  }

spec fn follows(before: Board, turn: Turn) -> Bool {
  before.allows(turn.player, turn.move)
    and turn.board.coils == before.coils_after(turn.player, turn.move)
}

pub fn Duel.new(opening: Board, starter: Player = :amber) -> Duel {
  Duel { opening, starter, turns: [] }
}

pub fn Duel.board(self) -> Board { @turns.last()?.board else @opening }

pub fn Duel.is_over(self) -> Bool {
  // It ends when each player has had eight turns, and no sooner.
  claim result == every player: Player { @turns.count(turn => turn.player == player) == 8 }

  proof turns_are_shared(@turns, @starter)
  @turns.size == turn_count
}

proof fn turns_are_shared(turns: [Turn], starter: Player) {
  require every i, turn in turns { (turn.player == starter) == (i % 2 == 0) }
  claim turns.count(turn => turn.player == starter) == (turns.size + 1) / 2
  claim turns.count(turn => turn.player == starter.rival()) == turns.size / 2

  if turns.size > 0 { turns_are_shared(turns[..turns.size - 1], starter) }
}

pub fn Duel.to_move(self) -> Player {
  if @turns.size % 2 == 0 { @starter } else { @starter.rival() }
}

// It counts the turn that's about to be taken.
pub fn Duel.turns_left(self) -> Int { turn_count - @turns.size }

// Claims say how near the end is by these three, and the code by turns_left, so that one slip can't
// change both. Each is about the move that's to be made next.
pub spec fn Duel.is_last_move(self) -> Bool { @turns.size + 1 == turn_count }
pub spec fn Duel.has_a_reply(self) -> Bool { @turns.size + 1 < turn_count }
pub spec fn Duel.reply_is_last(self) -> Bool { @turns.size + 2 == turn_count }

// Counts from 1, and stays at the last round once the duel is over.
pub fn Duel.round(self) -> Int { min(@turns.size / 2 + 1, round_count) }

// Returns false, and changes nothing, if the move isn't allowed.
pub fn Duel.play(edit self, move: Move) -> Bool {
  claim result == old (not @is_over() and @board().allows(@to_move(), move))
  claim if result {
    @turns.size == old @turns.size + 1
      and @turns[..old @turns.size] == old @turns
      and @turns[old @turns.size].move == move
  }

  claim if not result { identical(self, old self) }
  claim @opening == old @opening and @starter == old @starter

  if @is_over() { return false }
  player = @to_move()
  board = @board().after(player, move) else return false
  @turns.push(Turn { player, move, board })
  true
}

// The duel once the move has been made, or none if it isn't allowed.
pub fn Duel.after(self, move: Move) -> Duel? {
  var next = self
  if next.play(move) { next } else { none }
}

// The duel as it stood after its first `count` turns.
pub fn Duel.rewound_to(self, count: Size) -> Duel {
  claim result.opening == @opening and result.turns == @turns[..min(count, @turns.size)]
  claim result.starter == @starter

  Duel { opening: @opening, starter: @starter, turns: @turns[..min(count, @turns.size)] }
}

// What the player's arcs were worth after each of the rival's moves, added up.
pub spec fn Duel.earned(self, player: Player) -> Int {
  @turns.sum(turn => if turn.player == player { 0 } else { turn.board.worth(player) })
}

pub fn Duel.score(self, player: Player) -> Int {
  claim result == @earned(player)

  @turns.sum(turn => if turn.player.rival() == player { turn.payout() } else { 0 })
}

// What the player scored in a round, or none if the rival hasn't moved in it yet.
pub fn Duel.round_score(self, player: Player, round: Int) -> Int? {
  claim every i, turn in @turns {
    if i / 2 + 1 == round and turn.player != player { result == turn.board.worth(player) }
  }

  claim (result is none) == every i, turn in @turns { i / 2 + 1 != round or turn.player == player }

  rivals_turn = if player == @starter { 2 * round - 1 } else { 2 * round - 2 }
  @turns.get(rivals_turn)?.payout()
}

// Two duels that begin with the same opening, starter and `count` moves have the same turns so far,
// and so the same webs and scores.
pub proof fn moves_fix_turns(duel: Duel, other: Duel, count: Int) {
  require duel.opening == other.opening and 0 <= count <= min(duel.turns.size, other.turns.size)
  require duel.starter == other.starter
  require every i in 0..count { duel.turns[i].move == other.turns[i].move }
  decreases count
  claim every i in 0..count { duel.turns[i] == other.turns[i] }

  if count == 0 { return }
  moves_fix_turns(duel, other, count - 1)
  (board, other_board) = (duel.turns[count - 1].board, other.turns[count - 1].board)
  only_web.web_is_fixed(board.coils, board.arcs, other_board.arcs)
}
