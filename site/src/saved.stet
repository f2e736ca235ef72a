// A duel as the browser keeps it. Only its moves are saved, and they're played again to restore it,
// so nothing that's in storage can put a wrong web or score on the page.
import json { Json }
import ./board { Move }
import ./game { Game }
import ./openings { Opening }
import ./rivals { Rival }

pub data Saved { rival: Rival = :flicker, opening: Opening = 0, moves: List<Move> = [] }
pub Saved is Json

pub fn Saved.of(rival: Rival, opening: Opening, game: Game) -> Saved {
  Saved { rival, opening, moves: game.turns.map(turn => turn.move) }
}

// It stops at the first move that isn't allowed.
pub fn Saved.game(self) -> Game {
  var game = Game(openings.board(@opening))
  for move in @moves {
    if not game.play(move) { break }
  }

  game
}
