// The web: the arcs that join all the coils with the least total length.
import ./stage { Socket }

pub type Player = amber | blue

pub fn Player.rival(self) -> Player {
  claim result != self

  if self == :amber { :blue } else { :amber }
}

pub data Coil { socket: Socket, owner: Player }
pub data Arc { from: Coil, to: Coil }

pub fn Arc.low(self) -> Socket { min(@from.socket, @to.socket) }
pub fn Arc.high(self) -> Socket { max(@from.socket, @to.socket) }
pub fn Arc.squared_length(self) -> Int { stage.squared_distance(@from.socket, @to.socket) }

// The fixed order in which arcs are preferred: the shorter first, then the one with the lowest
// socket number, and then the one whose other number is lower. Each pair of sockets has its own
// rank.
pub fn Arc.rank(self) -> Int { @squared_length() * 10_000 + @low() * 100 + @high() }

// An arc belongs to a player only if both of its coils do.
pub fn Arc.owner(self) -> Player? {
  if @from.owner == @to.owner { @from.owner } else { none }
}

// Whether the first `count` arcs have reached this coil, starting from `root`.
pub spec fn is_reached(root: Coil, arcs: [Arc], count: Int, coil: Coil) -> Bool {
  coil == root or any i, arc in arcs { i < count and arc.to == coil }
}

// The arcs join all the coils: listed outward from the first coil, each starts at one that has been
// reached, and none is left out. Any network that joins the coils can be listed in this way.
pub spec fn connects(coils: [Coil], arcs: [Arc]) -> Bool {
  coils.size > 0
    and (every arc in arcs { coils.has(arc.from) and coils.has(arc.to) })
    and (every i, arc in arcs { is_reached(coils[0], arcs, i, arc.from) })
    and (every coil in coils { is_reached(coils[0], arcs, arcs.size, coil) })
}

// Arc `i` reaches a new coil, and ranks first among all the arcs that could have done so.
pub spec fn is_first_choice(coils: [Coil], arcs: [Arc], i: Int) -> Bool {
  require coils.size > 0 and 0 <= i < arcs.size

  not is_reached(coils[0], arcs, i, arcs[i].to) and every from in coils {
    every to in coils {
      if is_reached(coils[0], arcs, i, from) and not is_reached(coils[0], arcs, i, to) {
        arcs[i].rank() <= Arc { from, to }.rank()
      }
    }
  }
}

pub spec fn is_web(coils: [Coil], arcs: [Arc]) -> Bool {
  arcs.size == coils.size - 1
    and connects(coils, arcs)
    and every i in 0..arcs.size { is_first_choice(coils, arcs, i) }
}

pub spec fn stand_apart(coils: [Coil]) -> Bool {
  every i, a in coils {
    every j, b in coils { i == j or a.socket != b.socket }
  }
}

// Grows the web from the first coil, by Prim's algorithm.
pub fn weave(coils: [Coil]) -> List<Arc> {
  proved require coils.size > 0 and stand_apart(coils)
  claim is_web(coils, result)

  var joined: List<Coil> = [coils[0]]
  var waiting: List<Coil> = coils[1..]
  var arcs = List<Arc>()
  while not waiting.is_empty() {
    invariant joined.size > 0 and arcs.size + waiting.size == coils.size - 1
    invariant stand_apart(waiting)
    invariant every coil in joined {
      coils.has(coil) and is_reached(coils[0], arcs, arcs.size, coil)
    }

    invariant every coil in waiting {
      coils.has(coil) and not is_reached(coils[0], arcs, arcs.size, coil)
    }

    invariant every coil in coils { joined.has(coil) or waiting.has(coil) }
    invariant every arc in arcs { coils.has(arc.from) and coils.has(arc.to) }
    invariant every i, arc in arcs { is_reached(coils[0], arcs, i, arc.from) }
    invariant every i in 0..arcs.size { is_first_choice(coils, arcs, i) }

    (from, to) = first_choice(joined, waiting)
    arcs.push(Arc { from: joined[from], to: waiting[to] })
    joined.push(waiting.remove(to))
  }

  arcs
}

// Returns the positions of the two coils, one from each list, whose arc ranks first.
fn first_choice(joined: [Coil], waiting: [Coil]) -> (Int, Int) {
  proved require joined.size > 0 and waiting.size > 0
  claim 0 <= result.0 < joined.size and 0 <= result.1 < waiting.size
  claim every from in joined {
    every to in waiting {
      Arc { from: joined[result.0], to: waiting[result.1] }.rank() <= Arc { from, to }.rank()
    }
  }

  var best = (0, 0)
  var best_rank = Arc { from: joined[0], to: waiting[0] }.rank()
  for i, from in joined {
    invariant best_rank == Arc { from: joined[best.0], to: waiting[best.1] }.rank()
    invariant every done in joined[..i] {
      every to in waiting { best_rank <= Arc { from: done, to }.rank() }
    }

    spec earlier_best = best_rank
    for j, to in waiting {
      invariant 0 <= best.0 < joined.size and 0 <= best.1 < waiting.size
      invariant best_rank <= earlier_best
      invariant every done in waiting[..j] { best_rank <= Arc { from, to: done }.rank() }

      rank = Arc { from, to }.rank()
      if rank < best_rank {
        best = (i, j)
        best_rank = rank
      }
    }
  }

  best
}
