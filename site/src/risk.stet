// Whether one reply could wipe out all that a move would be worth.
import ./board { Board, Move }
import ./game { Game }
import ./web { Player }

// The mover's arcs would be worth something, and some allowed reply would leave them scoring 0.
pub spec fn is_risky(game: Game, move: Move) -> Bool {
  mover = game.to_move()
  moved = game.board().after(mover, move) else return false
  game.has_a_reply()
    and moved.worth(mover) > 0
    and any reply: Move { wipes_out(moved, mover, reply) }
}

spec fn wipes_out(moved: Board, mover: Player, reply: Move) -> Bool {
  moved.after(mover.rival(), reply) is some(replied) and replied.worth(mover) == 0
}

// Only this file can make a Risk, so none is a false alarm. It doesn't keep the reply, which
// mustn't be given away.
pub type Risk { pub readonly game: Game, pub readonly move: Move }
  claim is_risky(@game, @move)

pub fn Risk.of(game: Game, move: Move) -> Risk? {
  claim (result is not none) == is_risky(game, move)
  claim if result is some(risk) { risk.game == game and risk.move == move }

  mover = game.to_move()
  moved = try game.board().after(mover, move)
  if game.turns_left() <= 1 or moved.worth(mover) == 0 { return none }
  replies = moved.allowed_moves(mover.rival())
  if replies.any(reply => moved.after(mover.rival(), reply)?.worth(mover) == 0) {
    Risk { game, move }
  } else {
    none
  }
}

// The danger is real: the duel would accept the move and such a reply, and pay the mover nothing.
pub proof fn a_wipeout_pays_nothing(risk: Risk, reply: Move) {
  spec mover = risk.game.to_move()

  require risk.game.board().after(mover, risk.move) is some(moved)
    and wipes_out(moved, mover, reply)

  claim risk.game.after(risk.move) is some(moved)
    and moved.after(reply) is some(replied)
    and replied.score(mover) == risk.game.score(mover)
}
