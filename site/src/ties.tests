import ./helpers { board_with, pairs }
import ./stage { Socket }
import ./wording { arc_name }

fn told(board: Board) -> List<Text> {
  ties_in(board).map(tie => "{arc_name(tie.winner)} over {arc_name(tie.loser)}")
}

test "equal arcs that are both in the web haven't tied" {
  expect told(board_with([45, 46], [47])) == []
}

test "the third side of an even triangle lost a tie" {
  expect told(board_with([46, 36], [35])) == ["35–46 over 36–46"]
}

test "a tie can be with an arc on the far side of a ring" {
  expect told(board_with([35, 36, 45], [47, 56, 57])) == ["47–57 over 56–57"]
}

test "a tie's winner always has the lower numbers" (sockets: [Socket; 12]) {
  board = Board.of(Set.of(sockets)
      .keys()
      .map(socket => Coil { socket, owner: if socket % 2 == 0 { :amber } else { :blue } }))
    else return
  for tie in ties_in(board) {
    expect tie.winner.squared_length() == tie.loser.squared_length()
    expect (tie.winner.low(), tie.winner.high()) < (tie.loser.low(), tie.loser.high())
    expect board.arcs.has(tie.winner) and board.arcs.all(arc => arc.rank() != tie.loser.rank())
  }
}

type Pair = (Socket, Socket)

fn squared_length(pair: Pair) -> Int { stage.squared_distance(pair.0, pair.1) }

// Whether a path along these arcs leads from one end of the pair to the other.
fn is_joined(pair: Pair, arcs: [Pair]) -> Bool {
  var reached = Set.of([pair.0])
  for _ in arcs {
    for (a, b) in arcs {
      if reached.has(a) or reached.has(b) {
        reached.add(a)
        reached.add(b)
      }
    }
  }

  reached.has(pair.1)
}

// An arc is in some shortest network unless shorter arcs can join its ends. So it lost a tie if
// they can't, and it isn't in the web. Its winner is the last equal arc on the web's way round.
fn plain_ties(board: Board) -> List<(Pair, Pair)> {
  sockets = board.coils.map(coil => coil.socket).sorted()
  every_pair = sockets.flat_map(a => sockets.filter(b => a < b).map(b => (a, b)))
  arcs = pairs(board.arcs)
  var found = List<(Pair, Pair)>()
  for loser in every_pair.sorted_by(squared_length) {
    shorter = every_pair.filter(pair => squared_length(pair) < squared_length(loser))
    if arcs.has(loser) or is_joined(loser, shorter) { continue }
    winner = arcs.last_where(
      arc => squared_length(arc) == squared_length(loser)
        and not is_joined(loser, arcs.filter(kept => kept != arc))
    )
    found.push((winner else panic("the web isn't the shortest"), loser))
  }

  found
}

fn expect_plain_ties(sockets: [Socket]) {
  board = board_with(sockets[..sockets.size / 2], sockets[sockets.size / 2..])
  shown = ties_in(board).map(tie => (pairs([tie.winner])[0], pairs([tie.loser])[0]))
  expect shown == plain_ties(board)
}

test "every tie is shown, wherever the coils are" (sockets: [Socket; 14]) {
  expect_plain_ties(Set.of(sockets).keys())
}

// Coils that are close together have the most ties.
test "every tie is shown, for each choice of twelve close sockets" {
  set_time_limit(120s)
  close: List<Socket> = [46, 26, 57, 35, 48, 36, 56, 37, 45, 66, 47, 34]
  for choice in 1..4096 {
    chosen = List.filled_by(12, i => i).filter(i => ((choice >> i) & 1) == 1)
    expect_plain_ties(chosen.map(i => close[i]))
  }
}
