// The proof that a farsighted player goes by the final score when only the reply is left. None of
// this is ever run.
//
// The claim plays each move and reply through the duel itself, so it shares nothing with the way
// that the player rates a move. The two lemmas show that the rating comes to the same thing.
import ./board { Move }
import ./game { Game }
import ./opponent { Trial, best_first, choose, outlook, standing }
import ./web { Player }

spec fn lead_of(game: Game, player: Player) -> Int {
  game.earned(player) - game.earned(player.rival())
}

// How far the mover's score would be ahead after this move and this reply, if both are allowed.
spec fn lead_after(game: Game, move: Move, reply: Move) -> Int? {
  opaque

  lead_of(try game.after(move)?.after(reply), game.to_move())
}

// No reply to the move leaves the mover less far ahead than this.
spec fn guarantees(game: Game, move: Move, lead: Int) -> Bool {
  opaque

  every reply: Move {
    if lead_after(game, move, reply) is some(reached) { reached >= lead }
  }
}

// The move that's played guarantees every final lead that any of the 24 best does.
pub proof fn last_move_is_safest(game: Game, seed: Int, lead: Int) {
  require game.reply_is_last()
  claim if choose(game, :farsighted, seed) returns some(move) {
    if best_first(game, :farsighted, seed) returns trials {
      every j, other in trials {
        if j < 24 and guarantees(game, other.move, lead) { guarantees(game, move, lead) }
      }
    }
  }

  if best_first(game, :farsighted, seed) returns trials {
    prove every trial in trials {
      guarantees(game, trial.move, lead)
        == (2 * (lead - lead_of(game, game.to_move())) <= outlook(game, trial.board))
    } by {
      outlook_decides_guarantees(game, trial, lead)
    }
  }
}

// A move guarantees just the leads that its outlook reaches.
proof fn outlook_decides_guarantees(game: Game, trial: Trial, lead: Int) {
  require game.reply_is_last()
  require game.board().after(game.to_move(), trial.move) == trial.board
  claim guarantees(game, trial.move, lead)
    == (2 * (lead - lead_of(game, game.to_move())) <= outlook(game, trial.board))

  prove every reply: Move { rating_fits_score(game, trial, reply) } by {
    one_reply_fits(game, trial, reply)
  }
}

// The standing after the duel's last reply is twice what the two moves add to the player's lead.
spec fn rating_fits_score(game: Game, trial: Trial, reply: Move) -> Bool {
  player = game.to_move()
  ending = lead_after(game, trial.move, reply)
  replied = trial.board.after(player.rival(), reply) else return ending is none
  ending is some(lead)
    and 2 * (lead - lead_of(game, player)) == standing(game, trial.board, replied)
}

proof fn one_reply_fits(game: Game, trial: Trial, reply: Move) {
  require game.reply_is_last()
  require game.board().after(game.to_move(), trial.move) == trial.board
  claim rating_fits_score(game, trial, reply)
}
