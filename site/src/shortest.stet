// The proof that no way of joining the coils is shorter than the web. None of this is ever run.
//
// Call an arc long if it measures more than some limit. By islands.stet, any other network has at
// least as many long arcs as the web. That holds for every limit, and so its total is no less.
import ./islands
import ./web { Arc, Coil, connects, is_web }

// An arc's true length is a square root, which a proof can't add up. So this is proved for every
// way to measure that never makes a longer arc count for less. That includes the true length, in
// any unit however fine. `scale` gives the measure of each squared length. It's a list, since a
// proof about a function only covers the functions that are passed to it.
pub proof fn web_is_shortest(coils: [Coil], arcs: [Arc], other: [Arc], scale: [Int]) {
  require is_web(coils, arcs) and connects(coils, other)
  require scale.size == 176 and scale[0] >= 0
  require every i, shorter in scale {
    every j, longer in scale { i > j or shorter <= longer }
  }

  claim arcs.sum(arc => measure(scale, arc)) <= other.sum(arc => measure(scale, arc))

  web_weighs_least(coils, arcs, other, arc => measure(scale, arc))
}

// No squared length is over 175, so a whole scale has them all.
spec fn measure(scale: [Int], arc: Arc) -> Int { scale.get(arc.squared_length()) else 0 }

// The same, for the true length in millionths of a step.
pub proof fn web_is_shortest_by_ruler(coils: [Coil], arcs: [Arc], other: [Arc]) {
  require is_web(coils, arcs) and connects(coils, other)
  claim arcs.sum(millionths) <= other.sum(millionths)

  web_weighs_least(coils, arcs, other, millionths)
}

fn millionths(arc: Arc) -> Int { (arc.squared_length() * 1_000_000_000_000).isqrt() }

// Ranks follow the order that the page gives for ties.
pub proof fn rank_is_the_stated_order(a: Arc, b: Arc) {
  spec a_numbers = (min(a.from.socket, a.to.socket), max(a.from.socket, a.to.socket))
  spec b_numbers = (min(b.from.socket, b.to.socket), max(b.from.socket, b.to.socket))
  spec has_lower_numbers =
    a_numbers.0 < b_numbers.0 or (a_numbers.0 == b_numbers.0 and a_numbers.1 < b_numbers.1)
  claim (a.rank() < b.rank())
    == (a.squared_length() < b.squared_length()
      or (a.squared_length() == b.squared_length() and has_lower_numbers))
}

// The web also comes first in the order for ties: no other network has a lower total of ranks.
pub proof fn web_ranks_first(coils: [Coil], arcs: [Arc], other: [Arc]) {
  require is_web(coils, arcs) and connects(coils, other)
  claim arcs.sum(arc => arc.rank()) <= other.sum(arc => arc.rank())

  web_weighs_least(coils, arcs, other, arc => arc.rank())
}

spec fn follows_rank(weight: fn(Arc) -> Int) -> Bool {
  every a: Arc {
    weight(a) >= 0 and every b: Arc {
      if a.rank() <= b.rank() { weight(a) <= weight(b) }
    }
  }
}

proof fn web_weighs_least(coils: [Coil], arcs: [Arc], other: [Arc], weight: fn(Arc) -> Int) {
  require is_web(coils, arcs) and connects(coils, other) and follows_rank(weight)
  claim arcs.sum(weight) <= other.sum(weight)

  excess_is_least(coils, arcs, other, weight, 0)
}

// How much the arcs weigh beyond the limit.
spec fn excess(arcs: [Arc], weight: fn(Arc) -> Int, limit: Int) -> Int {
  arcs.sum(arc => max(weight(arc) - limit, 0))
}

// Raising the limit by one takes one from the excess of each long arc.
proof fn excess_step(arcs: [Arc], weight: fn(Arc) -> Int, limit: Int) {
  spec long_count = arcs.count(arc => weight(arc) > limit)
  claim excess(arcs, weight, limit) == excess(arcs, weight, limit + 1) + long_count
  claim excess(arcs, weight, limit) >= 0
  claim if long_count == 0 { excess(arcs, weight, limit) == 0 }

  if arcs.size > 0 { excess_step(arcs[..arcs.size - 1], weight, limit) }
}

proof fn excess_is_least(
  coils: [Coil],
  arcs: [Arc],
  other: [Arc],
  weight: fn(Arc) -> Int,
  limit: Int,
) {
  require is_web(coils, arcs) and connects(coils, other) and follows_rank(weight)
  decreases max(excess(arcs, weight, limit), 0)
  claim excess(arcs, weight, limit) <= excess(other, weight, limit)

  // Each excess is its count of long arcs plus the excess over the next limit.
  excess_step(arcs, weight, limit)
  excess_step(other, weight, limit)
  if arcs.count(arc => weight(arc) > limit) > 0 {
    islands.web_has_fewest_long_arcs(coils, arcs, other, arc => weight(arc) > limit)
    excess_is_least(coils, arcs, other, weight, limit + 1)
  }
}
