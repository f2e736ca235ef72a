// The stage is a hexagon of sockets, each one step from its six neighbors.

// The steps from the middle socket to a corner.
pub const radius = 5
pub const socket_count = 91

// Sockets are numbered in reading order, and the page shows these numbers.
pub type Socket = Int where 1 <= it <= socket_count

pub const middle: Socket = 46

// A socket's position from the middle. Columns are half a step apart, since each row is set half a
// step along from the one above it.
pub data Spot { column: Column, row: Row }
type Column = Int where -2 * radius <= it <= 2 * radius
type Row = Int where -radius <= it <= radius

const spots: List<Spot> = lay_out()
pub const sockets: List<Socket> = List.filled_by(socket_count, index => Socket(index + 1))

fn lay_out() -> List<Spot> {
  var laid = List<Spot>()
  for row in -radius..=radius {
    last_column = 2 * radius - row.abs()
    for column in -last_column..=last_column by 2 { laid.push(Spot { column, row }) }
  }

  laid
}

pub fn spot(socket: Socket) -> Spot { spots[socket - 1] }

// The square of the distance in steps. It's a whole number, so lengths compare exactly, and two
// that tie really are equal.
pub fn squared_distance(a: Socket, b: Socket) -> Int {
  claim 0 <= result <= 175

  across = Int(spot(a).column) - spot(b).column
  down = Int(spot(a).row) - spot(b).row
  (across * across + 3 * down * down) / 4
}

// The socket that's as far past the middle as this one is before it.
pub fn opposite(socket: Socket) -> Socket { socket_count + 1 - socket }

pub type Direction = left | right | up | down

// No socket is straight above another, so going up or down zigzags. It's none at the stage's edge.
pub fn neighbor(socket: Socket, direction: Direction) -> Socket? {
  (column, row) = (Int(spot(socket).column), Int(spot(socket).row))
  lean = if row % 2 == 0 { 1 } else { -1 }
  match direction {
    :left => socket_in(column - 2, row)
    :right => socket_in(column + 2, row)
    :up => socket_in(column + lean, row - 1) else socket_in(column - lean, row - 1)
    :down => socket_in(column + lean, row + 1) else socket_in(column - lean, row + 1)
  }
}

fn socket_in(column: Int, row: Int) -> Socket? {
  sockets.first_where(socket => spot(socket).column == column and spot(socket).row == row)
}
