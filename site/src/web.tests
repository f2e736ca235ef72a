import ./helpers { pairs }

fn coils_at(sockets: [Socket]) -> List<Coil> {
  Set.of(sockets).keys().map(socket => Coil { socket, owner: :amber })
}

fn web_of(sockets: [Socket]) -> List<(Socket, Socket)> {
  coils = coils_at(sockets)
  pairs(weave(coils))
}

// The rule as the page explains it, which is Kruskal's algorithm: go through every pair in order,
// and join those that aren't connected yet.
fn plain_web(sockets: [Socket]) -> List<(Socket, Socket)> {
  var candidates = List<(Int, Socket, Socket)>()
  for a in sockets {
    for b in sockets {
      if a < b { candidates.push((stage.squared_distance(a, b), a, b)) }
    }
  }

  var islands = List.filled_by(stage.socket_count + 1, socket => socket)
  var joined = List<(Socket, Socket)>()
  for (_, a, b) in candidates.sorted() {
    (kept, merged) = (islands[a], islands[b])
    if kept == merged { continue }
    islands = islands.map(island => if island == merged { kept } else { island })
    joined.push((a, b))
  }

  joined.sorted()
}

test "one coil has no arcs" { expect web_of([46]) == [] }

test "a coil between two others takes over their arc" {
  expect web_of([42, 50]) == [(42, 50)]
  expect web_of([42, 50, 45]) == [(42, 45), (45, 50)]
}

test "of three equal arcs, the one with the highest numbers is left out" {
  expect web_of([35, 36, 46]) == [(35, 36), (35, 46)]
  expect web_of([46, 36, 35]) == [(35, 36), (35, 46)]
}

test "a tie goes by the lowest number before the highest" {
  // In this ring of six, 56–57 is left out.
  expect web_of([57, 56, 47, 45, 36, 35]) == [(35, 36), (35, 45), (36, 47), (45, 56), (47, 57)]
}

test "the web is the one that the page's rule describes" (first: Socket, others: List<Socket>) {
  sockets = [first] + others
  expect web_of(sockets) == plain_web(sockets)
  expect web_of(sockets.reversed()) == plain_web(sockets)
}

test "a full stage, where every arc ties, follows the rule too" {
  expect web_of(stage.sockets.reversed()) == plain_web(stage.sockets)
}

fn total_length(arcs: [Arc]) -> F64 { arcs.sum(arc => F64(arc.squared_length()).sqrt()) }

// Tries every way of joining the waiting coils on, one at a time.
fn least_length(joined: [Coil], waiting: [Coil]) -> F64 {
  if waiting.is_empty() { return 0.0 }
  var least = 1e9
  for to in waiting {
    rest = least_length(joined + [to], waiting.filter(coil => coil != to))
    for from in joined { least = min(least, total_length([Arc { from, to }]) + rest) }
  }

  least
}

test "no other tree is shorter by the ruler" (sockets: [Socket; 6]) {
  coils = coils_at(sockets)
  expect (total_length(weave(coils)) - least_length(coils[..1], coils[1..])).abs() < 1e-9
}
