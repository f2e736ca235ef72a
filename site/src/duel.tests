import ./helpers { board_with }

// Amber's 41–44 is worth 3, and Blue's 47–51 is worth 4.
fn played(moves: [Move], starter: Player = :amber) -> Duel {
  var duel = Duel(board_with([41, 44], [47, 51]), starter)
  for move in moves { expect duel.play(move) }
  duel
}

test "arcs score after the rival's move, and not after one's own" {
  one_move = played([:shift(44, 45)])
  expect (one_move.score(:amber), one_move.score(:blue)) == (0, 4)
  expect one_move.round_score(:amber, 1) is none and one_move.round_score(:blue, 1) == 4

  two_moves = played([:shift(44, 45), :shift(47, 46)])
  expect (two_moves.score(:amber), two_moves.score(:blue)) == (4, 4)
  expect two_moves.round() == 2
}

test "an arc that's broken by the reply scores nothing" {
  duel = played([:plant(49), :shift(47, 46)])
  expect (duel.score(:amber), duel.score(:blue)) == (3, 0)
}

test "a player can't move twice, or move the rival's coil" {
  var duel = played([:plant(1)])
  expect not duel.play(:shift(1, 2))
  expect duel.to_move() == :blue and duel.turns.size == 1
}

test "the duel ends after eight rounds" {
  there_and_back: List<Move> = [:shift(44, 43), :shift(47, 46), :shift(43, 44), :shift(46, 47)]
  var duel = played(there_and_back + there_and_back + there_and_back + there_and_back)
  expect duel.is_over() and duel.round() == 8 and not duel.play(:plant(1))
  expect (duel.score(:amber), duel.score(:blue)) == (4 * (2 + 3), 4 * (4 + 5))
}

test "the rounds add up to the score" (moves: List<Move>, player: Player, starter: Player) {
  var duel = played([], starter)
  for move in moves { _ = duel.play(move) }
  var total = 0
  for round in 1..=round_count { total += duel.round_score(player, round) else 0 }
  expect total == duel.score(player)
}

test "rewinding takes back the points too" {
  expect played([:plant(1), :plant(2), :plant(3)]).rewound_to(1) == played([:plant(1)])
}

test "when Blue begins, Amber scores first in each round, and makes the last move" {
  one_move = played([:shift(47, 46)], starter: :blue)
  expect one_move.round_score(:amber, 1) == 3 and one_move.round_score(:blue, 1) is none
  expect one_move.to_move() == :amber and one_move.round() == 1

  there_and_back: List<Move> = [:shift(47, 46), :shift(44, 43), :shift(46, 47), :shift(43, 44)]
  duel = played(there_and_back + there_and_back + there_and_back + there_and_back, starter: :blue)
  expect duel.is_over() and duel.turns.last()?.player == :amber
  expect (duel.round_score(:amber, 8), duel.round_score(:blue, 8)) == (some(2), some(4))
  expect duel.rewound_to(0).to_move() == :blue
}

test "a duel that Blue begins is one that Amber begins, with the colors swapped" (
  moves: List<Move>,
) {
  var duel = played([]), swapped = Duel(board_with([47, 51], [41, 44]), :blue)
  for move in moves { expect duel.play(move) == swapped.play(move) }
  for player in Player.all {
    expect duel.score(player) == swapped.score(player.rival())
    for round in 1..=round_count {
      expect duel.round_score(player, round) == swapped.round_score(player.rival(), round)
    }
  }
}
