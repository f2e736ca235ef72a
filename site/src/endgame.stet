// The proof that a farsighted player goes by the final score when only the reply is left. None of
// this is ever run.
//
// The claim plays each move and reply through the duel itself, so it shares nothing with the way
// that the player rates a move. The two lemmas show that the rating comes to the same thing.
import ./board { Move }
import ./duel { Duel }
import ./opponent { Trial, best_first, choose, outlook, standing }
import ./web { Player }

spec fn lead_of(duel: Duel, player: Player) -> Int {
  duel.earned(player) - duel.earned(player.rival())
}

// How far the mover's score would be ahead after this move and this reply, if both are allowed.
spec fn lead_after(duel: Duel, move: Move, reply: Move) -> Int? {
  opaque

  lead_of(try duel.after(move)?.after(reply), duel.to_move())
}

// No reply to the move leaves the mover less far ahead than this.
spec fn guarantees(duel: Duel, move: Move, lead: Int) -> Bool {
  opaque

  every reply: Move {
    if lead_after(duel, move, reply) is some(reached) { reached >= lead }
  }
}

// The move that's played guarantees every final lead that any of the 24 best does.
pub proof fn last_move_is_safest(duel: Duel, seed: Int, lead: Int) {
  require duel.reply_is_last()
  claim if choose(duel, :farsighted, seed) returns some(move) {
    if best_first(duel, :farsighted, seed) returns trials {
      every j, other in trials {
        if j < 24 and guarantees(duel, other.move, lead) { guarantees(duel, move, lead) }
      }
    }
  }

  if best_first(duel, :farsighted, seed) returns trials {
    prove every trial in trials {
      guarantees(duel, trial.move, lead)
        == (2 * (lead - lead_of(duel, duel.to_move())) <= outlook(duel, trial.board))
    } by {
      outlook_decides_guarantees(duel, trial, lead)
    }
  }
}

// A move guarantees just the leads that its outlook reaches.
proof fn outlook_decides_guarantees(duel: Duel, trial: Trial, lead: Int) {
  require duel.reply_is_last()
  require duel.board().after(duel.to_move(), trial.move) == trial.board
  claim guarantees(duel, trial.move, lead)
    == (2 * (lead - lead_of(duel, duel.to_move())) <= outlook(duel, trial.board))

  prove every reply: Move { rating_fits_score(duel, trial, reply) } by {
    one_reply_fits(duel, trial, reply)
  }
}

// The standing after the duel's last reply is twice what the two moves add to the player's lead.
spec fn rating_fits_score(duel: Duel, trial: Trial, reply: Move) -> Bool {
  player = duel.to_move()
  ending = lead_after(duel, trial.move, reply)
  replied = trial.board.after(player.rival(), reply) else return ending is none
  ending is some(lead)
    and 2 * (lead - lead_of(duel, player)) == standing(duel, trial.board, replied)
}

proof fn one_reply_fits(duel: Duel, trial: Trial, reply: Move) {
  require duel.reply_is_last()
  require duel.board().after(duel.to_move(), trial.move) == trial.board
  claim rating_fits_score(duel, trial, reply)
}
