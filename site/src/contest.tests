import ./helpers { return_duel, sample_duel, winning_return_duel }

fn after_first_duel(rival: Rival) -> Contest {
  var contest = Contest(rival, 0, "a match")
  for move in sample_duel() { expect contest.play(move) }
  contest
}

fn in_second_duel(rival: Rival, moves: [Move]) -> Contest {
  var contest = after_first_duel(rival)
  contest.begin_second()
  for move in moves { expect contest.play(move) }
  contest
}

fn totals(contest: Contest) -> (Int, Int) { (contest.total(:amber), contest.total(:blue)) }

test "a single duel is over after eight rounds, has no second, and can still be undone" {
  var contest = Contest(:friend, 0)
  for move in sample_duel() { expect contest.play(move) }
  contest.begin_second()
  expect contest.is_over() and contest.second is none and contest.leader() == :blue
  expect contest.undo_point() == 15
}

test "the second duel can't begin early or twice, and takes no move until it has begun" {
  var early = Contest(:friend, 0, "a match")
  early.begin_second()
  expect early.second is none

  var contest = after_first_duel(:friend)
  expect contest.is_between_duels() and not contest.is_over() and not contest.play(:plant(1))
  contest.begin_second()
  expect contest.duel() == Duel(openings.board(0), :blue) and totals(contest) == (32, 36)
  expect contest.play(:plant(1))
  contest.begin_second()
  expect contest.duel().turns.size == 1
}

test "the totals decide a match, and not who won each duel" {
  drawn = in_second_duel(:friend, return_duel())
  expect drawn.is_over() and totals(drawn) == (68, 68) and drawn.leader() is none

  won = in_second_duel(:friend, winning_return_duel())
  expect won.duels().map(duel => (duel.score(:amber), duel.score(:blue))) == [(32, 36), (36, 28)]
  expect totals(won) == (68, 64) and won.leader() == :amber
}

test "Undo reopens the first duel only until the second has begun" {
  expect after_first_duel(:friend).undo_point() == 15
    and after_first_duel(:surge).undo_point() == 14
  expect in_second_duel(each(Rival.friend, Rival.surge), []).undo_point() is none
}

fn turns_after_undo(rival: Rival, count: Size) -> Int {
  var contest = in_second_duel(rival, return_duel()[..count])
  contest.undo()
  contest.duel().turns.size
}

test "Undo takes back a friend's opening move, but not the page's" {
  expect List.filled_by(6, count => turns_after_undo(:friend, count)) == [0, 0, 1, 2, 3, 4]
  expect List.filled_by(6, count => turns_after_undo(:surge, count)) == [0, 1, 1, 1, 3, 3]
}

test "a finished match has no Undo" {
  finished = in_second_duel(each(Rival.friend, Rival.surge), return_duel())
  var contest = copy finished
  contest.undo()
  expect contest == finished
}

test "rewinding passes through the end of the first duel, and the start of the second" {
  contest = in_second_duel(:friend, return_duel())
  expect contest.step_count() == 33 and contest.rewound_to(33) == contest
  expect contest.rewound_to(0) == Contest(:friend, 0, "a match")
  expect contest.rewound_to(16) == after_first_duel(:friend)
  expect contest.rewound_to(17) == in_second_duel(:friend, [])
  expect contest.rewound_to(20) == in_second_duel(:friend, return_duel()[..3])
}
