import ./helpers { board_with }

// Amber's 41–44 is worth 3, and Blue's 47–51 is worth 4.
fn played(moves: [Move]) -> Game {
  var game = Game(board_with([41, 44], [47, 51]))
  for move in moves { expect game.play(move) }
  game
}

test "arcs score after the rival's move, and not after one's own" {
  one_move = played([:shift(44, 45)])
  expect (one_move.score(:amber), one_move.score(:blue)) == (0, 4)
  expect one_move.round_score(:amber, 1) is none and one_move.round_score(:blue, 1) == 4

  two_moves = played([:shift(44, 45), :shift(47, 46)])
  expect (two_moves.score(:amber), two_moves.score(:blue)) == (4, 4)
  expect two_moves.round() == 2 and two_moves.leader() is none
}

test "an arc that's broken by the reply scores nothing" {
  game = played([:plant(49), :shift(47, 46)])
  expect (game.score(:amber), game.score(:blue), game.leader()) == (3, 0, some(:amber))
}

test "a player can't move twice, or move the rival's coil" {
  var game = played([:plant(1)])
  expect not game.play(:shift(1, 2))
  expect game.to_move() == :blue and game.turns.size == 1
}

test "the duel ends after eight rounds" {
  there_and_back: List<Move> = [:shift(44, 43), :shift(47, 46), :shift(43, 44), :shift(46, 47)]
  var game = played(there_and_back + there_and_back + there_and_back + there_and_back)
  expect game.is_over() and game.round() == 8 and not game.play(:plant(1))
  expect (game.score(:amber), game.score(:blue)) == (4 * (2 + 3), 4 * (4 + 5))
  expect game.leader() == :blue
}

test "the rounds add up to the score" (moves: List<Move>, player: Player) {
  var game = played([])
  for move in moves { _ = game.play(move) }
  var total = 0
  for round in 1..=round_count { total += game.round_score(player, round) else 0 }
  expect total == game.score(player)
}

test "rewinding takes back the points too" {
  expect played([:plant(1), :plant(2), :plant(3)]).rewound_to(1) == played([:plant(1)])
}
