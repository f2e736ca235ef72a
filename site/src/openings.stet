// The positions that a duel can start from.
import ./board { Board }
import ./stage { Socket }
import ./web { Coil }

// Each gives Amber's sockets. Blue's are opposite them, so that neither starts ahead.
const layouts: List<List<Socket>> = [
  [14, 30, 55],
  [3, 22, 55],
  [25, 42, 81],
  [8, 27, 62],
  [50, 64, 89],
  [8, 30, 44],
]

pub const opening_count = 6

pub type Opening = Int where 0 <= it < opening_count

pub fn next(opening: Opening) -> Opening { (opening + 1) % opening_count }

pub fn board(opening: Opening) -> Board {
  amber = layouts[opening].map(socket => Coil { socket, owner: :amber })
  blue = layouts[opening].map(socket => Coil { socket: stage.opposite(socket), owner: :blue })
  Board.of(amber + blue) else panic("an opening has two coils in one socket")
}
