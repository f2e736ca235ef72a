// The proof that the order for ties leaves no choice. None of this is ever run.
import ./web { Arc, Coil, is_first_choice, is_reached, is_web, stand_apart }

// One list of coils has just one web.
pub proof fn web_is_fixed(coils: [Coil], arcs: [Arc], other: [Arc]) {
  require stand_apart(coils) and is_web(coils, arcs) and is_web(coils, other)
  claim arcs == other

  first_arcs_agree(coils, arcs, other, arcs.size)
}

proof fn first_arcs_agree(coils: [Coil], arcs: [Arc], other: [Arc], count: Int) {
  require stand_apart(coils) and is_web(coils, arcs) and is_web(coils, other)
  require 0 <= count <= arcs.size
  decreases count
  claim every i in 0..count { arcs[i] == other[i] }

  if count == 0 { return }
  last = count - 1
  first_arcs_agree(coils, arcs, other, last)
  prove every coil: Coil {
    is_reached(coils[0], arcs, last, coil) == is_reached(coils[0], other, last, coil)
  }

  prove is_first_choice(coils, arcs, last) and is_first_choice(coils, other, last)
  prove arcs[last].rank() == other[last].rank()
}
