// The coils on the stage, the moves that change them, and what their arcs are worth.
import ./stage { Socket }
import ./web { Arc, Coil, Player, is_web, stand_apart }

pub const coils_each = 7

pub type Move = plant(to: Socket) | shift(from: Socket, to: Socket)

pub fn Move.target(self) -> Socket {
  match self {
    :plant(to) => to
    :shift(_, to) => to
  }
}

pub fn Move.source(self) -> Socket? {
  match self {
    :plant(_) => none
    :shift(from, _) => from
  }
}

// Only this file can make a Board, so every one that's drawn, scored or weighed by the opponent has
// been fully rewired.
pub type Board { pub readonly coils: List<Coil>, pub readonly arcs: List<Arc> }
  claim stand_apart(@coils)
  claim is_web(@coils, @arcs)
  claim every player: Player { @coils.count(coil => coil.owner == player) <= coils_each }

// Returns none unless there are coils, each in its own socket, and nobody has too many.
pub fn Board.of(coils: [Coil]) -> Board? {
  claim (result is not none)
    == (coils.size > 0
      and stand_apart(coils)
      and every player: Player { coils.count(coil => coil.owner == player) <= coils_each })

  claim if result is some(board) { board.coils == coils }

  for i, coil in coils {
    if coils[..i].any(earlier => earlier.socket == coil.socket) { return none }
  }

  if coils.is_empty() { return none }
  if coils.count(coil => coil.owner == :amber) > coils_each { return none }
  if coils.count(coil => coil.owner == :blue) > coils_each { return none }
  Board { coils, arcs: web.weave(coils) }
}

pub fn Board.owner_at(self, socket: Socket) -> Player? {
  claim every player: Player {
    (result == player) == @coils.has(Coil { socket, owner: player })
  }

  @coils.first_where(coil => coil.socket == socket)?.owner
}

pub fn Board.spare_coils(self, player: Player) -> Int {
  coils_each - @coils.count(coil => coil.owner == player)
}

pub spec fn Board.allows(self, player: Player, move: Move) -> Bool {
  (every coil in @coils { coil.socket != move.target() }) and match move {
    :plant(_) => @coils.count(coil => coil.owner == player) < coils_each
    :shift(from, _) => @coils.has(Coil { socket: from, owner: player })
  }
}

// The coils once the move has been made.
pub spec fn Board.coils_after(self, player: Player, move: Move) -> [Coil] {
  arrival = Coil { socket: move.target(), owner: player }
  match move {
    :plant(_) => @coils + [arrival]
    :shift(from, _) => @coils.map(coil => if coil.socket == from { arrival } else { coil })
  }
}

// Returns the rewired board, or none if the move isn't allowed.
pub fn Board.after(self, player: Player, move: Move) -> Board? {
  claim (result is not none) == @allows(player, move)
  claim if result is some(next) { next.coils == @coils_after(player, move) }

  // No move takes away a rival's coil, or gives the rival one.
  claim if result is some(next) {
    (every coil in @coils { coil.owner == player or next.coils.has(coil) })
      and every coil in next.coils { coil.owner == player or @coils.has(coil) }
  }

  if @owner_at(move.target()) is not none { return none }
  arrival = Coil { socket: move.target(), owner: player }
  var coils = @coils
  match move {
    :plant(_) => {
      if @spare_coils(player) == 0 { return none }
      coils.push(arrival)
    }
    :shift(from, _) => coils[try @coils.find(Coil { socket: from, owner: player })] = arrival
  }

  Board { arcs: web.weave(coils), coils }
}

pub fn Board.allowed_moves(self, player: Player) -> List<Move> {
  claim every move: Move { result.has(move) == @allows(player, move) }

  var moves = List<Move>()
  for number in 1..stage.socket_count + 1 {
    invariant every move: Move {
      moves.has(move) == (move.target() < number and @allows(player, move))
    }

    moves.append(@moves_to(player, number))
  }

  moves
}

fn Board.moves_to(self, player: Player, to: Socket) -> List<Move> {
  claim every move: Move {
    result.has(move) == (move.target() == to and @allows(player, move))
  }

  if @owner_at(to) is not none { return [] }
  var moves = @coils.filter(coil => coil.owner == player).map(coil => Move.shift(coil.socket, to))
  if @spare_coils(player) > 0 { moves.push(:plant(to)) }
  moves
}

// Fourteen coils can't fill the first fifteen sockets, and a player with no coil to move has one to
// plant.
pub proof fn has_a_move(board: Board, player: Player) {
  claim any move: Move { board.allows(player, move) }

  spec numbers = range_list(1, 16)
  spec taken = board.coils.map(coil => Int(coil.socket))
  if numbers.first_where(number => not taken.has(number)) is some(empty) {
    if board.coils.first_where(coil => coil.owner == player) is some(coil) {
      prove board.allows(player, :shift(coil.socket, empty))
    } else {
      prove board.allows(player, :plant(empty))
    }
  } else {
    pigeonhole(numbers, number => number, taken)
  }
}

// An arc is worth its length, to the nearest step.
pub fn points(arc: Arc) -> Int {
  claim 0 <= result <= 13
  claim result == 0 or (2 * result - 1) * (2 * result - 1) <= 4 * arc.squared_length()
  claim 4 * arc.squared_length() < (2 * result + 1) * (2 * result + 1)

  ((4 * arc.squared_length()).isqrt() + 1) / 2
}

// What the arcs that link two of this player's coils are worth.
pub fn Board.worth(self, player: Player) -> Int {
  claim result == @arcs.sum(arc => if arc.from.owner == player and arc.to.owner == player {
    points(arc)
  } else {
    0
  })

  @arcs.sum(arc => if arc.owner() == player { points(arc) } else { 0 })
}

// The arcs of this board that the other one doesn't have.
pub fn Board.arcs_missing_from(self, other: Board) -> List<Arc> {
  // An arc that only points the other way is the same arc.
  claim every arc: Arc {
    result.has(arc)
      == (@arcs.has(arc)
        and every kept in other.arcs { (kept.low(), kept.high()) != (arc.low(), arc.high()) })
  }

  @arcs.filter(arc => not other.arcs.any(kept => kept.rank() == arc.rank()))
}
