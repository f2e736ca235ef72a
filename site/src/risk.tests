import random
import ./helpers { plantings, return_duel, sample_duel }
import ./openings
import ./page_helpers { draw_move }
import ./stage
import ./web { Player }

fn after_moves(moves: [Move], starter: Player = :amber) -> Game {
  var game = Game(openings.board(0), starter)
  for move in moves { expect game.play(move) }
  game
}

// Every reply that the duel accepts, with what the mover then scores. It tries all the sockets, and
// reads the score from the duel itself.
fn replies(game: Game, move: Move) -> List<(Move, Int)> {
  mover = game.to_move()
  moved = game.after(move) else panic("the test's move isn't allowed")
  var tried = stage.sockets.map(to => Move.plant(to))
  for coil in moved.board().coils {
    tried.append(stage.sockets.map(to => Move.shift(coil.socket, to)))
  }

  tried.filter_map(reply => (reply, (try moved.after(reply)).score(mover) - game.score(mover)))
}

fn worth(game: Game, move: Move) -> Int? { game.after(move)?.board().worth(game.to_move()) }

fn least_score(game: Game, move: Move) -> Int? {
  replies(game, move).map(((_, score)) => score).min()
}

fn wipeouts(game: Game, move: Move) -> List<Move> {
  replies(game, move).filter(((_, score)) => score == 0).map(((reply, _)) => reply)
}

fn is_found(game: Game, move: Move) -> Bool { Risk.of(game, move) is not none }

test "a move is risky even if a coil on just one socket would wipe it out" {
  game = after_moves([])
  expect worth(game, :plant(6)) == 7 and is_found(game, :plant(6))
  expect wipeouts(game, :plant(6)).all(reply => reply.target() == 18)
  expect worth(game, :plant(59)) == 4 and is_found(game, :plant(59))
}

test "a move that keeps something after the worst reply isn't risky" {
  game = after_moves([])
  for (socket, before, after) in [(83, 8, 4), (33, 4, 2), (22, 1, 1)] {
    move = Move.plant(socket)
    expect worth(game, move) == before and least_score(game, move) == after
    expect not is_found(game, move)
  }
}

test "a move that's worth nothing isn't risky, and nor is one that isn't allowed" {
  game = after_moves([])
  expect worth(game, :shift(14, 1)) == 0 and not is_found(game, :shift(14, 1))
  expect not is_found(game, :plant(37)) and not is_found(game, :shift(37, 6))
}

test "a rival with no spare coil can still wipe a move out, by moving one" {
  game = after_moves(plantings([1, 91, 6, 86, 41, 51, 88, 4]))
  expect worth(game, :shift(1, 3)) == 6 and is_found(game, :shift(1, 3))
  expect wipeouts(game, :shift(1, 3)).has(:shift(78, 25))
  expect worth(game, :shift(1, 2)) == 9 and least_score(game, :shift(1, 2)) == 3
  expect not is_found(game, :shift(1, 2))
}

test "a duel's last move is never risky, whoever began" {
  (moves, starter) = each((sample_duel(), Player.amber), (return_duel(), Player.blue))
  risky = [3, 14, 15].map(turn => is_found(after_moves(moves[..turn], starter), moves[turn]))
  expect risky == [true, true, false]
  expect not is_found(after_moves(moves, starter), :plant(6))
}

test "a risk is found just when playing out every reply finds a wipeout" {
  set_time_limit(120s)
  var dice = random.new(each(0..3))
  var game = Game(openings.board(dice.below(openings.opening_count)), each(Player.amber, :blue))
  while not game.is_over() {
    move = draw_move(game, edit dice)
    expect is_found(game, move) == (worth(game, move) != 0 and least_score(game, move) == 0)
    expect game.play(move)
  }
}
