import ./helpers { board_with, pairs }

fn points_between(a: Socket, b: Socket) -> Int { board_with([a, b], []).worth(:amber) }

test "an arc is worth its length, to the nearest step" {
  expect points_between(46, 47) == 1
  expect points_between(46, 37) == 2  // 1.73 steps
  expect points_between(46, 38) == 3  // 2.65 steps
  expect points_between(46, 29) == 3  // 3.46 steps
  expect points_between(46, 39) == 4  // 3.61 steps
  expect points_between(41, 51) == 10
}

test "an arc between rivals is worth nothing to either" {
  board = board_with([41, 44], [46, 48])
  expect pairs(board.arcs) == [(41, 44), (44, 46), (46, 48)]
  expect (board.worth(:amber), board.worth(:blue)) == (3, 2)
}

test "one coil breaks a long rival arc" {
  before = board_with([41], [43, 51])
  after = before.after(:amber, :plant(47)) else panic("it's allowed")
  expect (before.worth(:blue), after.worth(:blue)) == (8, 0)
  expect pairs(before.arcs_missing_from(after)) == [(43, 51)]
  expect pairs(after.arcs_missing_from(before)) == [(43, 47), (47, 51)]
}

test "moving a coil away lets the arc that it broke form again" {
  after = board_with([47], [43, 51]).after(:amber, :shift(47, 41)) else panic("it's allowed")
  expect after.worth(:blue) == 8 and after.owner_at(47) is none and after.owner_at(41) == :amber
}

test "a move needs an empty socket, and a coil of one's own" {
  board = board_with([41], [51])
  for move in [
    Move.plant(41), :plant(51), :shift(41, 41), :shift(41, 51), :shift(51, 1), :shift(2, 1),
  ] {
    expect board.after(:amber, move) is none
  }
}

test "with no spare coils, a player can only move one" {
  board = board_with([1, 2, 3, 4, 5, 6, 7], [91])
  expect (board.spare_coils(:amber), board.spare_coils(:blue)) == (0, 6)
  expect board.after(:amber, :plant(46)) is none
  expect board.after(:amber, :shift(1, 46)) is not none
}

test "a board can't be empty, or have two coils in a socket" {
  expect Board.of([]) is none
  expect Board.of([Coil { socket: 9, owner: :amber }, Coil { socket: 9, owner: :blue }]) is none
}

test "a board can have seven coils of each player, but not eight of either" {
  expect board_with([1, 2, 3, 4, 5, 6, 7], [85, 86, 87, 88, 89, 90, 91]).arcs.size == 13
  owner = each(Player.amber, Player.blue)
  expect Board.of(stage.sockets[..8].map(socket => Coil { socket, owner })) is none
}

test "an arc that's only listed the other way round isn't missing" {
  before = board_with([41], [44, 47])
  after = before.after(:amber, :shift(41, 51)) else panic("it's allowed")
  expect pairs(before.arcs_missing_from(after)) == [(41, 44)]
  expect pairs(after.arcs_missing_from(before)) == [(47, 51)]
}
