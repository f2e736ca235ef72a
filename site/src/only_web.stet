// The proof that the order for ties leaves no choice. None of this is ever run.
import ./web { Arc, Coil, is_first_choice, is_reached, is_web, stand_apart }

// One list of coils has just one web.
pub proof fn web_is_fixed(coils: [Coil], arcs: [Arc], other: [Arc]) {
  require stand_apart(coils) and is_web(coils, arcs) and is_web(coils, other)
  claim arcs == other

  first_arcs_agree(coils, arcs, other, arcs.size)
}

proof fn first_arcs_agree(coils: [Coil], arcs: [Arc], other: [Arc], count: Int) {
  require stand_apart(coils) and is_web(coils, arcs) and is_web(coils, other)
  require 0 <= count <= arcs.size
  decreases count
  claim every i in 0..count { arcs[i] == other[i] }

  if count == 0 { return }
  last = count - 1
  first_arcs_agree(coils, arcs, other, last)
  prove every coil: Coil {
    is_reached(coils[0], arcs, last, coil) == is_reached(coils[0], other, last, coil)
  }

  prove is_first_choice(coils, arcs, last) and is_first_choice(coils, other, last)
  prove arcs[last].rank() == other[last].rank()
}

// The order that the coils came in makes no difference: each arc of one web is in the other too.
pub proof fn order_is_ignored(coils: [Coil], arcs: [Arc], reordered: [Coil], other: [Arc]) {
  require is_web(coils, arcs) and is_web(reordered, other)
  require every coil: Coil { coils.has(coil) == reordered.has(coil) }
  claim every arc in arcs {
    any same in other { (same.low(), same.high()) == (arc.low(), arc.high()) }
  }

  root = coils[0]
  prove every i, arc in arcs {
    any same in other { same.rank() == arc.rank() }
  } by {
    prove is_first_choice(coils, arcs, i)
    web_bridges_first(reordered, other, coil => is_reached(root, arcs, i, coil), arc)
    prove every bridge in other {
      Arc { from: bridge.to, to: bridge.from }.rank() == bridge.rank()
    }
  }
}

// However the coils are divided in two, the web has the arc across the gap that ranks first.
pub proof fn every_gap_is_bridged_first(coils: [Coil], arcs: [Arc], side: [Coil], bridge: Arc) {
  require is_web(coils, arcs) and coils.has(bridge.from) and coils.has(bridge.to)
  require side.has(bridge.from) != side.has(bridge.to)
  claim any arc in arcs {
    side.has(arc.from) != side.has(arc.to) and arc.rank() <= bridge.rank()
  }

  web_bridges_first(coils, arcs, coil => side.has(coil), bridge)
}

// The same, for a side that's given by a test. This is only proved for those that are passed to it.
pub proof fn web_bridges_first(coils: [Coil], arcs: [Arc], side: fn(Coil) -> Bool, bridge: Arc) {
  require is_web(coils, arcs) and coils.has(bridge.from) and coils.has(bridge.to)
  require side(bridge.from) != side(bridge.to)
  claim any arc in arcs {
    side(arc.from) != side(arc.to) and arc.rank() <= bridge.rank()
  }

  if arcs.any(arc => side(arc.from) != side(arc.to) and arc.rank() <= bridge.rank()) { return }
  prove Arc { from: bridge.to, to: bridge.from }.rank() == bridge.rank()
  from = arrival(coils[0], arcs, arcs.size, bridge.from)
  to = arrival(coils[0], arcs, arcs.size, bridge.to)
  passed_over(coils, arcs, min(from, to), max(from, to))
  stays_on_its_side(coils, arcs, side, bridge.rank(), min(from, to), max(from, to))
}

// The coil that the web reaches with its first `count` arcs, and no fewer.
spec fn newest(root: Coil, arcs: [Arc], count: Int) -> Coil {
  require 0 <= count <= arcs.size

  if count == 0 { root } else { arcs[count - 1].to }
}

// How many of the first `count` arcs it took to reach this coil.
spec fn arrival(root: Coil, arcs: [Arc], count: Int, coil: Coil) -> Int {
  require 0 <= count <= arcs.size and is_reached(root, arcs, count, coil)
  decreases count
  claim 0 <= result <= count and newest(root, arcs, result) == coil

  if newest(root, arcs, count) == coil { count } else { arrival(root, arcs, count - 1, coil) }
}

// Between reaching one coil and another, the web took no arc that ranks after the one between them.
proof fn passed_over(coils: [Coil], arcs: [Arc], earlier: Int, later: Int) {
  require is_web(coils, arcs) and 0 <= earlier < later <= arcs.size

  spec direct = Arc { from: newest(coils[0], arcs, earlier), to: newest(coils[0], arcs, later) }
  claim every i in earlier..later { arcs[i].rank() <= direct.rank() }

  prove every i in earlier..later { arcs[i].rank() <= direct.rank() } by {
    prove is_first_choice(coils, arcs, i)
  }
}

// If none of the web's arcs within the limit changes sides, then nor does a run of such arcs.
proof fn stays_on_its_side(
  coils: [Coil],
  arcs: [Arc],
  side: fn(Coil) -> Bool,
  limit: Int,
  earlier: Int,
  later: Int,
) {
  require is_web(coils, arcs) and 0 <= earlier <= later <= arcs.size
  require every arc in arcs { arc.rank() > limit or side(arc.from) == side(arc.to) }
  require every i in earlier..later { arcs[i].rank() <= limit }
  decreases later
  claim side(newest(coils[0], arcs, earlier)) == side(newest(coils[0], arcs, later))

  if earlier == later { return }
  last = later - 1
  parent = arrival(coils[0], arcs, last, arcs[last].from)
  passed_over(coils, arcs, parent, later)
  stays_on_its_side(coils, arcs, side, limit, parent, last)
  stays_on_its_side(coils, arcs, side, limit, earlier, last)
}
