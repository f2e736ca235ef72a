import ./duel { turn_count }
import ./helpers { board_with, close_duel }
import ./openings { Opening }
import ./stage

fn after_choice(duel: Duel, skill: Skill, seed: Int) -> Duel {
  var next = duel
  expect next.play(choose(duel, skill, seed) else panic("there's always a move"))
  next
}

fn play_out(opening: Opening, amber: Skill, blue: Skill, starter: Player = :amber) -> Duel {
  var duel = Duel(openings.board(opening), starter)
  while not duel.is_over() {
    duel = after_choice(duel, if duel.to_move() == :amber { amber } else { blue }, duel.turns.size)
  }

  duel
}

fn every_move() -> List<Move> {
  var moves = stage.sockets.map(to => Move.plant(to))
  for from in stage.sockets { moves.append(stage.sockets.map(to => Move.shift(from, to))) }
  moves
}

// The boards that the player to move could leave, found without the opponent's help.
fn every_outcome(duel: Duel) -> List<Board> {
  every_move().filter_map(move => duel.board().after(duel.to_move(), move))
}

test "no move leaves a thorough player further ahead than its own" (opening: Opening) {
  duel = play_out(opening, :glancing, :glancing).rewound_to(2 * opening + 1)
  best = every_outcome(duel).map(board => board.worth(:blue) - board.worth(:amber)).max()
  chosen = after_choice(duel, :thorough, opening).board()
  expect chosen.worth(:blue) - chosen.worth(:amber) == best
}

test "a thorough player breaks a long arc" {
  duel = after_choice(Duel(board_with([1], [41, 51])), :thorough, 0)
  expect duel.score(:blue) == 0
}

test "there's no move once the duel is over" {
  expect choose(play_out(0, :glancing, :glancing), :thorough, 0) is none
}

test "the seed varies the play, and the same seed repeats it" {
  duel = Duel(openings.board(0))
  expect choose(duel, :glancing, 1) == choose(duel, :glancing, 1)
  expect choose(duel, :glancing, 1) != choose(duel, :glancing, 2)
}

test "the last move is spent on denying points" {
  starter = each(Player.amber, Player.blue)
  duel = play_out(1, :glancing, :glancing, starter).rewound_to(turn_count - 1)
  least = every_outcome(duel).map(board => board.worth(starter)).min()
  for skill in [Skill.thorough, :farsighted] {
    expect after_choice(duel, skill, 0).board().worth(starter) == least
  }
}

fn is_won_by_blue(duel: Duel) -> Bool { duel.score(:blue) > duel.score(:amber) }

test "each skill beats the one below it, even when moving second" {
  set_time_limit(120s)
  expect is_won_by_blue(play_out(0, :glancing, :thorough))
  expect is_won_by_blue(play_out(0, :thorough, :farsighted))
}

test "each skill beats the one below it when Blue begins" {
  set_time_limit(120s)
  expect is_won_by_blue(play_out(0, :glancing, :thorough, starter: :blue))
  expect is_won_by_blue(play_out(0, :thorough, :farsighted, starter: :blue))
}

fn blues_lead(board: Board) -> Int { board.worth(:blue) - board.worth(:amber) }

// A position with Blue to move, and not for the last time.
fn midgame(opening: Opening) -> Duel {
  play_out(opening, :glancing, :glancing).rewound_to(2 * opening + 1)
}

test "a glancing player plays the best of a dozen different moves" (opening: Opening, seed: Int) {
  duel = midgame(opening)
  dozen = moves_to_try(duel.board(), :blue, :glancing, seed)
  expect Set.of(dozen).size == 12
  leads = dozen.filter_map(move => duel.board().after(:blue, move)).map(blues_lead)
  expect blues_lead(after_choice(duel, :glancing, seed).board()) == leads.max()
}

// A blind draw would be in the worse half every other time, and the best of twelve one time in
// 4,096.
test "a glancing player's move is in the better half of all its moves, but not always the best" {
  duel = midgame(each(0..6))
  leads = every_outcome(duel).map(blues_lead).sorted()
  chosen = List.filled_by(20, seed => blues_lead(after_choice(duel, :glancing, seed).board()))
  expect chosen.all(lead => lead >= leads[leads.size / 2])
  expect chosen.min() != leads.max()
}

// Twice the points that the round would bring, plus the lead that's left, after the worst reply.
fn plain_outlook(duel: Duel) -> Int {
  amber_scores = duel.board().worth(:amber)
  standings =
    every_outcome(duel).map(board => 2 * (board.worth(:blue) - amber_scores) + blues_lead(board))
  standings.min() else panic("there's always a reply")
}

test "a farsighted player's move stands the worst reply as well as any on its shortlist" {
  set_time_limit(120s)
  duel = midgame(each(0..3))
  cutoff = every_outcome(duel).map(blues_lead).sorted().reversed()[23]
  chosen = after_choice(duel, :farsighted, 0)
  expect blues_lead(chosen.board()) >= cutoff

  // The seed decides which of the moves right at the cutoff are on the list.
  outlook_chosen = plain_outlook(chosen)
  for move in every_move() {
    var other = copy duel
    if other.play(move) and blues_lead(other.board()) > cutoff {
      expect plain_outlook(other) <= outlook_chosen
    }
  }
}

// The mover's final lead after the strongest reply, found by playing each to the end.
fn sure_lead(moved: Duel, mover: Player) -> Int {
  endings = every_move().filter_map(reply => moved.after(reply))
  expect endings.all(ended => ended.is_over())
  endings.map(ended => ended.score(mover) - ended.score(mover.rival())).min()
    else panic("there's always a reply")
}

fn expect_surest_on_shortlist(duel: Duel, seed: Int) {
  shortlist = best_first(duel, :farsighted, seed)[..24].filter_map(trial => duel.after(trial.move))
  chosen = after_choice(duel, :farsighted, seed)
  expect shortlist.has(chosen)
  expect sure_lead(chosen, :blue) == shortlist.map(moved => sure_lead(moved, :blue)).max()
}

test "with only the reply left, no move on a farsighted player's shortlist is sure of more" {
  set_time_limit(120s)
  (opening, skill) = (each(0..6), each(Skill.glancing, Skill.thorough))
  duel = play_out(opening, skill, skill, starter: :blue).rewound_to(turn_count - 2)
  expect_surest_on_shortlist(duel, opening)
}

test "that holds whichever equal moves the seed lists, where the arcs that are left would mislead" {
  set_time_limit(120s)
  var duel = Duel(openings.board(3), :blue)
  for move in close_duel() { expect duel.play(move) }
  seed = each(0..8)
  expect_surest_on_shortlist(duel, seed)
  expect choose(duel, :farsighted, seed) is some(:shift(84 | 37, 74))
}

test "there's a move for a player with no coils, and for one with no spare coils" {
  skill = each(Skill.glancing, Skill.thorough)
  expect choose(Duel(board_with([], [46])), skill, 0) is some(:plant(_))
  full = board_with([1, 2, 3, 4, 5, 6, 7], [8, 9, 10, 11, 12, 13, 14])
  expect choose(Duel(full), skill, 0) is some(:shift(_, _))
}
