import ./helpers { board_with }
import ./stage { Socket }
import ./wording { arc_name }

fn told(board: Board) -> List<Text> {
  ties_in(board).map(tie => "{arc_name(tie.winner)} over {arc_name(tie.loser)}")
}

test "equal arcs that are both in the web haven't tied" {
  expect told(board_with([45, 46], [47])) == []
}

test "the third side of an even triangle lost a tie" {
  expect told(board_with([46, 36], [35])) == ["35–46 over 36–46"]
}

test "a tie can be with an arc on the far side of a ring" {
  expect told(board_with([35, 36, 45], [47, 56, 57])) == ["47–57 over 56–57"]
}

test "a tie's winner always has the lower numbers" (sockets: [Socket; 12]) {
  board = Board.of(Set.of(sockets)
      .keys()
      .map(socket => Coil { socket, owner: if socket % 2 == 0 { :amber } else { :blue } }))
    else return
  for tie in ties_in(board) {
    expect tie.winner.squared_length() == tie.loser.squared_length()
    expect (tie.winner.low(), tie.winner.high()) < (tie.loser.low(), tie.loser.high())
    expect board.arcs.has(tie.winner) and board.arcs.all(arc => arc.rank() != tie.loser.rank())
  }
}
