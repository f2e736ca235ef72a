// Whether one reply could wipe out all that a move would be worth.
import ./board { Board, Move }
import ./duel { Duel }
import ./web { Player }

// The mover's arcs would be worth something, and some allowed reply would leave them scoring 0.
pub spec fn is_risky(duel: Duel, move: Move) -> Bool {
  mover = duel.to_move()
  moved = duel.board().after(mover, move) else return false
  duel.has_a_reply()
    and moved.worth(mover) > 0
    and any reply: Move { wipes_out(moved, mover, reply) }
}

spec fn wipes_out(moved: Board, mover: Player, reply: Move) -> Bool {
  moved.after(mover.rival(), reply) is some(replied) and replied.worth(mover) == 0
}

// Only this file can make a Risk, so none is a false alarm. It doesn't keep the reply, which
// mustn't be given away.
pub type Risk { pub readonly duel: Duel, pub readonly move: Move }
  claim is_risky(@duel, @move)

pub fn Risk.of(duel: Duel, move: Move) -> Risk? {
  claim (result is not none) == is_risky(duel, move)
  claim if result is some(risk) { risk.duel == duel and risk.move == move }

  mover = duel.to_move()
  moved = try duel.board().after(mover, move)
  if duel.turns_left() <= 1 or moved.worth(mover) == 0 { return none }
  replies = moved.allowed_moves(mover.rival())
  if replies.any(reply => moved.after(mover.rival(), reply)?.worth(mover) == 0) {
    Risk { duel, move }
  } else {
    none
  }
}

// The danger is real: the duel would accept the move and such a reply, and pay the mover nothing.
pub proof fn a_wipeout_pays_nothing(risk: Risk, reply: Move) {
  spec mover = risk.duel.to_move()

  require risk.duel.board().after(mover, risk.move) is some(moved)
    and wipes_out(moved, mover, reply)

  claim risk.duel.after(risk.move) is some(moved)
    and moved.after(reply) is some(replied)
    and replied.score(mover) == risk.duel.score(mover)
}
