import random
import ./helpers { plantings, return_duel, sample_duel }
import ./openings
import ./page_helpers { draw_move }
import ./stage
import ./web { Player }

fn after_moves(moves: [Move], starter: Player = :amber) -> Duel {
  var duel = Duel(openings.board(0), starter)
  for move in moves { expect duel.play(move) }
  duel
}

// Every reply that the duel accepts, with what the mover then scores. It tries all the sockets, and
// reads the score from the duel itself.
fn replies(duel: Duel, move: Move) -> List<(Move, Int)> {
  mover = duel.to_move()
  moved = duel.after(move) else panic("the test's move isn't allowed")
  var tried = stage.sockets.map(to => Move.plant(to))
  for coil in moved.board().coils {
    tried.append(stage.sockets.map(to => Move.shift(coil.socket, to)))
  }

  tried.filter_map(reply => (reply, (try moved.after(reply)).score(mover) - duel.score(mover)))
}

fn worth(duel: Duel, move: Move) -> Int? { duel.after(move)?.board().worth(duel.to_move()) }

fn least_score(duel: Duel, move: Move) -> Int? {
  replies(duel, move).map(((_, score)) => score).min()
}

fn wipeouts(duel: Duel, move: Move) -> List<Move> {
  replies(duel, move).filter(((_, score)) => score == 0).map(((reply, _)) => reply)
}

fn is_found(duel: Duel, move: Move) -> Bool { Risk.of(duel, move) is not none }

test "a move is risky even if a coil on just one socket would wipe it out" {
  duel = after_moves([])
  expect worth(duel, :plant(6)) == 7 and is_found(duel, :plant(6))
  expect wipeouts(duel, :plant(6)).all(reply => reply.target() == 18)
  expect worth(duel, :plant(59)) == 4 and is_found(duel, :plant(59))
}

test "a move that keeps something after the worst reply isn't risky" {
  duel = after_moves([])
  for (socket, before, after) in [(83, 8, 4), (33, 4, 2), (22, 1, 1)] {
    move = Move.plant(socket)
    expect worth(duel, move) == before and least_score(duel, move) == after
    expect not is_found(duel, move)
  }
}

test "a move that's worth nothing isn't risky, and nor is one that isn't allowed" {
  duel = after_moves([])
  expect worth(duel, :shift(14, 1)) == 0 and not is_found(duel, :shift(14, 1))
  expect not is_found(duel, :plant(37)) and not is_found(duel, :shift(37, 6))
}

test "a rival with no spare coil can still wipe a move out, by moving one" {
  duel = after_moves(plantings([1, 91, 6, 86, 41, 51, 88, 4]))
  expect worth(duel, :shift(1, 3)) == 6 and is_found(duel, :shift(1, 3))
  expect wipeouts(duel, :shift(1, 3)).has(:shift(78, 25))
  expect worth(duel, :shift(1, 2)) == 9 and least_score(duel, :shift(1, 2)) == 3
  expect not is_found(duel, :shift(1, 2))
}

test "a duel's last move is never risky, whoever began" {
  (moves, starter) = each((sample_duel(), Player.amber), (return_duel(), Player.blue))
  risky = [3, 14, 15].map(turn => is_found(after_moves(moves[..turn], starter), moves[turn]))
  expect risky == [true, true, false]
  expect not is_found(after_moves(moves, starter), :plant(6))
}

test "a risk is found just when playing out every reply finds a wipeout" {
  set_time_limit(120s)
  var dice = random.new(each(0..3))
  var duel = Duel(openings.board(dice.below(openings.opening_count)), each(Player.amber, :blue))
  while not duel.is_over() {
    move = draw_move(duel, edit dice)
    expect is_found(duel, move) == (worth(duel, move) != 0 and least_score(duel, move) == 0)
    expect duel.play(move)
  }
}
