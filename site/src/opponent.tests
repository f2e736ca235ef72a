import ./helpers { board_with }
import ./openings { Opening }

fn after_choice(game: Game, skill: Skill, seed: Int) -> Game {
  var next = game
  expect next.play(choose(game, skill, seed) else panic("there's always a move"))
  next
}

fn play_out(opening: Opening, amber: Skill, blue: Skill) -> Game {
  var game = Game(openings.board(opening))
  while not game.is_over() {
    game = after_choice(game, if game.to_move() == :amber { amber } else { blue }, game.turns.size)
  }

  game
}

// The boards that the player to move could leave, found without the opponent's help.
fn every_outcome(game: Game) -> List<Board> {
  var moves = stage.sockets.map(to => Move.plant(to))
  for from in stage.sockets { moves.append(stage.sockets.map(to => Move.shift(from, to))) }
  moves.filter_map(move => game.board().after(game.to_move(), move))
}

test "no move leaves a thorough player further ahead than its own" (opening: Opening) {
  game = play_out(opening, :glancing, :glancing).rewound_to(2 * opening + 1)
  best = every_outcome(game).map(board => board.worth(:blue) - board.worth(:amber)).max()
  chosen = after_choice(game, :thorough, opening).board()
  expect chosen.worth(:blue) - chosen.worth(:amber) == best
}

test "a thorough player breaks a long arc" {
  game = after_choice(Game(board_with([1], [41, 51])), :thorough, 0)
  expect game.score(:blue) == 0
}

test "there's no move once the duel is over" {
  expect choose(play_out(0, :glancing, :glancing), :thorough, 0) is none
}

test "the seed varies the play, and the same seed repeats it" {
  game = Game(openings.board(0))
  expect choose(game, :glancing, 1) == choose(game, :glancing, 1)
  expect choose(game, :glancing, 1) != choose(game, :glancing, 2)
}

test "the last move is spent on denying points" {
  game = play_out(1, :glancing, :glancing).rewound_to(turn_count - 1)
  least = every_outcome(game).map(board => board.worth(:amber)).min()
  for skill in [Skill.thorough, :farsighted] {
    expect after_choice(game, skill, 0).board().worth(:amber) == least
  }
}

test "each skill beats the one below it, even when moving second" {
  set_time_limit(120s)
  expect play_out(0, :glancing, :thorough).leader() == :blue
  expect play_out(0, :thorough, :farsighted).leader() == :blue
}
