// A duel or a match as the browser keeps it. Only its moves are saved, and they're played again to
// restore it, so nothing that's in storage can put a wrong web or score on the page.
import json { Json }
import ./board { Board, Move }
import ./contest { Contest, Exclusion }
import ./duel { Duel, moves_fix_turns }
import ./openings { Opening }
import ./rivals { Rival }
import ./web { Player }

// What was saved before there were matches has only the first three fields, and is a single duel.
pub data Saved {
  rival: Rival = :flicker,
  opening: Opening = 0,
  moves: List<Move> = [],
  match_id: Text? = none,
  second_moves: List<Move>? = none,
  exclusion: Exclusion? = none,
}

pub Saved is Json

pub fn Saved.of(contest: Contest) -> Saved {
  Saved {
    rival: contest.rival,
    opening: contest.opening,
    moves: moves_of(contest.first),
    match_id: contest.match_id,
    second_moves: contest.second.map(duel => moves_of(duel)),
    exclusion: contest.exclusion,
  }
}

fn moves_of(duel: Duel) -> List<Move> {
  claim result.size == duel.turns.size
  claim every i, turn in duel.turns { result[i] == turn.move }

  duel.turns.map(turn => turn.move)
}

pub fn Saved.contest(self) -> Contest {
  board = openings.board(@opening)
  first = replay(board, :amber, @moves)
  second = @second_moves.map(moves => replay(board, :blue, moves))
  Contest.resumed(@rival, @opening, @match_id, first, second, @exclusion)
}

// It stops at the first move that isn't allowed.
fn replay(opening: Board, starter: Player, moves: [Move]) -> Duel {
  claim result.opening == opening and result.starter == starter
  claim result.turns.size <= moves.size and every i, turn in result.turns { turn.move == moves[i] }
  claim if moves.get(result.turns.size) is some(move) {
    result.is_over() or not result.board().allows(result.to_move(), move)
  }

  var duel = Duel(opening, starter)
  for move in moves {
    if not duel.play(move) { break }
  }

  duel
}

// A duel or a match that's saved comes back as the same one, against the same rival.
pub proof fn comes_back(contest: Contest) {
  claim Saved.of(contest).contest() == contest

  replays(contest.first)
  if contest.second is some(duel) { replays(duel) }
}

proof fn replays(duel: Duel) {
  claim replay(duel.opening, duel.starter, moves_of(duel)) == duel

  restored = replay(duel.opening, duel.starter, moves_of(duel))
  moves_fix_turns(duel, restored, restored.turns.size)
}

// So does its text in storage.
pub proof fn reads_back(saved: Saved) { claim json.try_decode<Saved>(json.encode(saved)) == saved }
