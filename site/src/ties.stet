// Finds the ties that shaped a web, so that the page can show how each was settled.
import ./board { Board }
import ./only_web
import ./web { Arc, Coil, is_first_choice, is_reached }

// The loser could replace the winner, and the web would be just as short.
pub data Tie { winner: Arc, loser: Arc }

// Each loser is given once, with the last in order of the arcs that beat it.
pub fn ties_in(board: Board) -> List<Tie> {
  // No tie is left out.
  claim every winner in board.arcs {
    every loser: Arc {
      if could_replace(board, winner, loser) {
        any tie in result { tie.loser.rank() == loser.rank() }
      }
    }
  }

  // Each is real, and went by the stated order.
  claim every tie in result { is_real(board, tie) }

  var ties = Map<Int, Tie>()
  winners = board.arcs.sorted_by(arc => arc.rank())
  for at, winner in winners {
    invariant every rank, tie in ties { rank == tie.loser.rank() and is_real(board, tie) }
    invariant every done in winners[..at] {
      every loser: Arc {
        if could_replace(board, done, loser) { ties.has(loser.rank()) }
      }
    }

    for loser in stand_ins(board, winner) { ties[loser.rank()] = Tie { winner, loser } }
  }

  ties.values().sorted_by(tie => tie.loser.rank())
}

// The other arc is as long as the cut one, and would mend the web without it.
spec fn could_replace(board: Board, cut: Arc, other: Arc) -> Bool {
  board.arcs.has(cut)
    and other != cut
    and other.squared_length() == cut.squared_length()
    and board.coils.has(other.from)
    and not is_beyond(board, cut, other.from)
    and is_beyond(board, cut, other.to)
}

spec fn is_beyond(board: Board, cut: Arc, coil: Coil) -> Bool {
  require board.arcs.has(cut)

  cut_off_by(board, cut).has(coil)
}

spec fn is_real(board: Board, tie: Tie) -> Bool {
  could_replace(board, tie.winner, tie.loser) and tie.winner.rank() < tie.loser.rank()
}

// The other arcs of the same length that would mend the web if this one were cut.
fn stand_ins(board: Board, cut: Arc) -> List<Arc> {
  proved require board.arcs.has(cut)
  claim every arc: Arc { result.has(arc) == could_replace(board, cut, arc) }
  claim every arc in result { cut.rank() < arc.rank() }

  far_side = cut_off_by(board, cut)

  // The web has the first arc across the gap, and the cut arc is its only one.
  prove every arc: Arc {
    if could_replace(board, cut, arc) { cut.rank() < arc.rank() }
  } by {
    only_web.web_bridges_first(board.coils, board.arcs, coil => far_side.has(coil), arc)
  }

  near_side = board.coils.filter(coil => not far_side.has(coil))
  bridges = near_side.flat_map(from => far_side.map(to => Arc { from, to }))
  prove every arc: Arc {
    if near_side.has(arc.from) and far_side.has(arc.to) { bridges.has(arc) }
  }

  bridges.filter(arc => arc != cut and arc.squared_length() == cut.squared_length())
}

// One pass is enough, since a board lists its arcs outward from its first coil.
fn cut_off_by(board: Board, cut: Arc) -> List<Coil> {
  proved require board.arcs.has(cut)
  claim result.has(cut.to) and every coil in result { board.coils.has(coil) }

  // The cut arc is the only one between these coils and the rest.
  claim every arc in board.arcs { (result.has(arc.from) != result.has(arc.to)) == (arc == cut) }

  // No coil on the far side had been reached when the web took the cut arc.
  spec place = board.arcs.find(cut) else 0
  prove is_first_choice(board.coils, board.arcs, place)
  var coils: List<Coil> = [cut.to]
  for at, arc in board.arcs {
    invariant every coil in coils { not is_reached(board.coils[0], board.arcs, place, coil) }
    invariant every coil in coils {
      coil == cut.to
        or any i, done in board.arcs { i < at and done.to == coil and coils.has(done.from) }
    }

    if coils.has(arc.from) { coils.push(arc.to) }
  }

  coils
}
