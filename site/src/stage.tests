test "the sockets fill a hexagon in reading order" {
  expect spots.size == socket_count and sockets.size == socket_count
  expect spot(1) == Spot { column: -5, row: -5 }
  expect spot(7) == Spot { column: -6, row: -4 }
  expect spot(middle) == Spot { column: 0, row: 0 }
  expect spot(91) == Spot { column: 5, row: 5 }
}

test "the middle has six neighbors, and a corner has three" {
  expect sockets.filter(other => squared_distance(middle, other) == 1) == [35, 36, 45, 47, 56, 57]
  expect sockets.filter(other => squared_distance(1, other) == 1) == [2, 7, 8]
}

test "distances are those of a ruler laid on the stage" {
  for a in sockets {
    for b in sockets {
      across = F64(spot(a).column - Int(spot(b).column)) / 2.0
      down = F64(spot(a).row - Int(spot(b).row)) * F64(3).sqrt() / 2.0
      expect (F64(squared_distance(a, b)) - (across * across + down * down)).abs() < 1e-9
    }
  }
}

test "opposite sockets face each other across the middle" {
  for socket in sockets {
    expect spot(opposite(socket)) == Spot { column: -spot(socket).column, row: -spot(socket).row }
  }
}

test "an arrow goes one step, or nowhere at the edge" (socket: Socket, direction: Direction) {
  if neighbor(socket, direction) is some(next) { expect squared_distance(socket, next) == 1 }
  expect neighbor(41, :left) is none and neighbor(3, :up) is none
  expect neighbor(46, :up) == 36 and neighbor(36, :down) == 46 and neighbor(51, :up) == 40
}
