import ./board { Board }
import ./stage { Socket }
import ./web { Arc, Coil }

pub fn board_with(amber: [Socket], blue: [Socket]) -> Board {
  coils = amber.map(socket => Coil { socket, owner: :amber })
    + blue.map(socket => Coil { socket, owner: :blue })
  Board.of(coils) else panic("the test's coils don't make a board")
}

pub fn pairs(arcs: [Arc]) -> List<(Socket, Socket)> {
  arcs.map(arc => (arc.low(), arc.high())).sorted()
}
