// Finds the ties that shaped a web, so that the page can show how each was settled.
import ./board { Board }
import ./web { Arc, Coil }

// The loser could replace the winner, and the web would be just as short.
pub data Tie { winner: Arc, loser: Arc }

// Each loser is given once, with the last in order of the arcs that beat it.
pub fn ties_in(board: Board) -> List<Tie> {
  var ties = Map<Int, Tie>()
  for winner in board.arcs.sorted_by(arc => arc.rank()) {
    for loser in stand_ins(board, winner) { ties[loser.rank()] = Tie { winner, loser } }
  }

  ties.values().sorted_by(tie => tie.loser.rank())
}

// The other arcs of the same length that would mend the web if this one were cut.
fn stand_ins(board: Board, cut: Arc) -> List<Arc> {
  far_side = cut_off_by(board, cut)
  board.coils
    .filter(coil => not far_side.has(coil))
    .flat_map(from => far_side.map(to => Arc { from, to }))
    .filter(arc => arc != cut and arc.squared_length() == cut.squared_length())
}

// One pass is enough, since a board lists its arcs outward from its first coil.
fn cut_off_by(board: Board, cut: Arc) -> List<Coil> {
  var coils: List<Coil> = [cut.to]
  for arc in board.arcs {
    if coils.has(arc.from) { coils.push(arc.to) }
  }

  coils
}
