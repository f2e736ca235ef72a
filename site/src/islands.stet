// The proof that no network has fewer long arcs than the web, wherever "long" begins.
//
// The web's long arcs divide the coils into islands. Any arc from one island to another is long
// too, since the web took the shortest that it could. Another network has to land on each island
// that a long arc of the web leads to, and it spends a long arc of its own on each.
import ./web { Arc, Coil, connects, is_first_choice, is_reached, is_web }

// The web, and another network that joins the same coils.
spec data Comparison { coils: List<Coil>, root: Coil, arcs: List<Arc>, other: List<Arc> }

spec fn Comparison.is_fair(self, is_long: fn(Arc) -> Bool) -> Bool {
  is_web(@coils, @arcs) and connects(@coils, @other) and @root == @coils[0] and is_cutoff(is_long)
}

// Whatever ranks after a long arc is long too.
pub spec fn is_cutoff(is_long: fn(Arc) -> Bool) -> Bool {
  every a: Arc {
    every b: Arc {
      if is_long(a) and a.rank() <= b.rank() { is_long(b) }
    }
  }
}

// Two coils share an island if the web took no long arc between reaching the one and the other.
spec fn Comparison.share_island(self, is_long: fn(Arc) -> Bool, a: Coil, b: Coil) -> Bool {
  every i, arc in @arcs {
    if is_long(arc) {
      is_reached(@root, @arcs, i, a) == is_reached(@root, @arcs, i, b)
    }
  }
}

// The web's arc `i` is long, and one of the other network's first `count` arcs ends on the island
// that it leads to.
spec fn Comparison.has_landed(self, is_long: fn(Arc) -> Bool, count: Int, i: Int) -> Bool {
  0 <= i < @arcs.size
    and is_long(@arcs[i])
    and any j, arc in @other { j < count and @share_island(is_long, arc.to, @arcs[i].to) }
}

// The other network's arc `j` is its first to end on that island.
spec fn Comparison.is_landing(self, is_long: fn(Arc) -> Bool, j: Int, i: Int) -> Bool {
  @has_landed(is_long, j + 1, i) and not @has_landed(is_long, j, i)
}

pub proof fn web_has_fewest_long_arcs(
  coils: [Coil],
  arcs: [Arc],
  other: [Arc],
  is_long: fn(Arc) -> Bool,
) {
  require is_web(coils, arcs) and connects(coils, other) and is_cutoff(is_long)
  claim arcs.count(is_long) <= other.count(is_long)

  comparison = Comparison { coils, root: coils[0], arcs, other }
  landings_are_long(comparison, is_long, other.size)
  prove every i, arc in arcs {
    comparison.has_landed(is_long, other.size, i) == is_long(arc)
  } by {
    prove is_reached(coils[0], other, other.size, arc.to)
  }
}

// The other network's first `count` arcs have a long one for each island that they land on.
proof fn landings_are_long(comparison: Comparison, is_long: fn(Arc) -> Bool, count: Int) {
  require comparison.is_fair(is_long) and 0 <= count <= comparison.other.size
  decreases count

  spec positions = range_list(0, comparison.arcs.size)
  claim positions.count(i => comparison.has_landed(is_long, count, i))
    <= comparison.other[..count].count(is_long)

  if count == 0 { return }
  last = count - 1
  landings_are_long(comparison, is_long, last)
  if positions.first_where(i => comparison.is_landing(is_long, last, i)) is some(landed) {
    landing_is_long(comparison, is_long, last, landed)

    // That long arc pays for only one island.
    prove every i in positions { i == landed or not comparison.is_landing(is_long, last, i) } by {
      if i != landed {
        lands_once(comparison, is_long, last, min(i, landed), max(i, landed))
      }
    }

    count_differs_at(
      positions,
      landed,
      i => comparison.has_landed(is_long, count, i),
      i => comparison.has_landed(is_long, last, i),
    )
  }
}

// The first arc to land on an island came from another, so it's long.
proof fn landing_is_long(comparison: Comparison, is_long: fn(Arc) -> Bool, j: Int, i: Int) {
  require comparison.is_fair(is_long) and 0 <= j < comparison.other.size
  require comparison.is_landing(is_long, j, i)
  claim is_long(comparison.other[j])

  landing = comparison.other[j]
  prove is_reached(comparison.root, comparison.other, j, landing.from)
  if not is_long(landing) { short_arc_stays(comparison, is_long, landing) }
}

proof fn short_arc_stays(comparison: Comparison, is_long: fn(Arc) -> Bool, short: Arc) {
  require comparison.is_fair(is_long) and not is_long(short)
  require comparison.coils.has(short.from) and comparison.coils.has(short.to)
  claim comparison.share_island(is_long, short.from, short.to)

  (root, arcs) = (comparison.root, comparison.arcs)
  prove Arc { from: short.to, to: short.from }.rank() == short.rank()
  prove every i, arc in arcs {
    if is_long(arc) {
      is_reached(root, arcs, i, short.from) == is_reached(root, arcs, i, short.to)
    }
  } by {
    prove is_first_choice(comparison.coils, arcs, i)
  }
}

// Two long arcs of the web lead to different islands, so one arc can't land on both.
proof fn lands_once(
  comparison: Comparison,
  is_long: fn(Arc) -> Bool,
  j: Int,
  earlier: Int,
  later: Int,
) {
  require comparison.is_fair(is_long) and 0 <= earlier < later < comparison.arcs.size
  claim not (comparison.is_landing(is_long, j, earlier)
    and comparison.is_landing(is_long, j, later))

  prove is_first_choice(comparison.coils, comparison.arcs, later)
}
