// A duel as the browser keeps it. Only its moves are saved, and they're played again to restore it,
// so nothing that's in storage can put a wrong web or score on the page.
import json { Json }
import ./board { Move }
import ./game { Game, moves_fix_turns }
import ./openings { Opening }
import ./rivals { Rival }

pub data Saved { rival: Rival = :flicker, opening: Opening = 0, moves: List<Move> = [] }
pub Saved is Json

pub fn Saved.of(rival: Rival, opening: Opening, game: Game) -> Saved {
  claim result.moves.size == game.turns.size
  claim every i, turn in game.turns { result.moves[i] == turn.move }
  claim result.rival == rival and result.opening == opening

  Saved { rival, opening, moves: game.turns.map(turn => turn.move) }
}

// It stops at the first move that isn't allowed.
pub fn Saved.game(self) -> Game {
  claim result.opening == openings.board(@opening)
  claim result.turns.size <= @moves.size
    and every i, turn in result.turns { turn.move == @moves[i] }
  claim if @moves.get(result.turns.size) is some(move) {
    result.is_over() or not result.board().allows(result.to_move(), move)
  }

  var game = Game(openings.board(@opening))
  for move in @moves {
    if not game.play(move) { break }
  }

  game
}

// A duel that's saved comes back as the same duel, against the same rival.
pub proof fn comes_back(rival: Rival, opening: Opening, game: Game) {
  require game.opening == openings.board(opening)

  spec saved = Saved.of(rival, opening, game)
  claim saved.rival == rival and saved.opening == opening and saved.game() == game

  restored = saved.game()
  moves_fix_turns(game, restored, restored.turns.size)
}

// So does its text in storage.
pub proof fn reads_back(saved: Saved) { claim json.try_decode<Saved>(json.encode(saved)) == saved }
