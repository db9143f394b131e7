// Definitions and lemmas for the proof that a pattern's period is its shortest.

part of pattern

// This is 1 if n's membership differs from that of -1, and otherwise 0.
spec fn parity(edges: [Int], period: Int, n: Int) -> Int { passed(edges, modulo(n, period)) % 2 }

spec fn recurs(edges: [Int], period: Int, distance: Int) -> Bool {
  opaque

  every n: Integer {
    parity(edges, period, n.value + distance) == parity(edges, period, n.value)
  }
}

spec fn is_shortest(edges: [Int], period: Int) -> Bool {
  opaque

  every distance in 1..period { not recurs(edges, period, distance) }
}

// Whether the period is made of this many parts that are all alike.
spec fn splits(edges: [Int], period: Int, parts: Int) -> Bool {
  parts > 0 and period % parts == 0 and recurs(edges, period, period / parts)
}

proof fn recurs_once(edges: [Int], period: Int, distance: Int, n: Int) {
  require recurs(edges, period, distance)
  claim parity(edges, period, n + distance) == parity(edges, period, n)
}

proof fn recurs_often(edges: [Int], period: Int, distance: Int, n: Int, times: Int) {
  require recurs(edges, period, distance)
  claim parity(edges, period, n + times * distance) == parity(edges, period, n)
  decreases max(times, -times)

  if times > 0 {
    recurs_often(edges, period, distance, n, times - 1)
  } else if times < 0 {
    recurs_often(edges, period, distance, n, times + 1)
  }
}

proof fn recurs_by_remainder(edges: [Int], period: Int, a: Int, b: Int) {
  require b > 0, recurs(edges, period, a), recurs(edges, period, b)
  claim recurs(edges, period, modulo(a, b))

  prove every n: Integer {
    parity(edges, period, n.value + modulo(a, b)) == parity(edges, period, n.value)
  } by {
    recurs_often(edges, period, b, n.value + modulo(a, b), quotient(a, b))
  }
}

// Each number adds one edge or none, so parities decide how many have been passed.
proof fn passed_steps(edges: [Int], remainder: Int) {
  require is_rising(edges)
  claim 0 <= passed(edges, remainder) - passed(edges, remainder - 1) <= 1
}

proof fn passed_at_ends(edges: [Int], period: Int) {
  require are_edges(edges, period), period > 0
  claim passed(edges, -1) == 0 and passed(edges, period - 1) == edges.size
  claim parity(edges, period, -1) == 0
}

proof fn passed_at_edge(edges: [Int], at: Int) {
  require is_rising(edges), 0 <= at < edges.size
  claim passed(edges, edges[at]) == at + 1 and passed(edges, edges[at] - 1) == at
}

proof fn edge_is(edges: [Int], at: Int, edge: Int) {
  require is_rising(edges), passed(edges, edge) == at + 1, passed(edges, edge - 1) == at
  claim 0 <= at < edges.size and edges[at] == edge
}

proof fn passed_recurs(edges: [Int], period: Int, distance: Int, remainder: Int) {
  require are_edges(edges, period), recurs(edges, period, distance), distance > 0
  require -1 <= remainder < period - distance
  claim passed(edges, distance - 1) % 2 == 0
  claim passed(edges, remainder + distance)
    == passed(edges, remainder) + passed(edges, distance - 1)
  decreases remainder + 1

  recurs_once(edges, period, distance, remainder)
  if remainder >= 0 {
    passed_recurs(edges, period, distance, remainder - 1)
    passed_steps(edges, remainder)
  }
}

proof fn passed_in_parts(edges: [Int], period: Int, distance: Int, parts: Int) {
  require are_edges(edges, period), recurs(edges, period, distance), distance > 0, period > 0
  require parts >= 0, parts * distance <= period
  claim passed(edges, parts * distance - 1) == parts * passed(edges, distance - 1)
  decreases parts

  if parts > 0 {
    passed_in_parts(edges, period, distance, parts - 1)
    passed_recurs(edges, period, distance, (parts - 1) * distance - 1)
  }
}

// If the period splits into parts that are alike, so do the runs.
proof fn splits_edges(edges: [Int], period: Int, parts: Int) {
  require are_edges(edges, period), period > 0, parts > 0
  claim if splits(edges, period, parts) {
    edges.size / 2 % parts == 0
      and is_repeating(edges, 2 * (edges.size / 2 / parts), period / parts)
  }

  if splits(edges, period, parts) {
    distance = period / parts
    stride = passed(edges, distance - 1)
    passed_recurs(edges, period, distance, -1)
    passed_in_parts(edges, period, distance, parts)
    prove every at in stride..edges.size { edges[at] - edges[at - stride] == distance } by {
      passed_at_edge(edges, at)
      passed_recurs(edges, period, distance, edges[at] - distance)
      passed_recurs(edges, period, distance, edges[at] - distance - 1)
      edge_is(edges, at - stride, edges[at] - distance)
    }
  }
}

proof fn part_splits_no_better(whole: Outline, part: Outline, parts: Int, fewer: Int) {
  require parts > 0, part.period * parts == whole.period
  require every n: Integer { part.holds(n.value) == whole.holds(n.value) }
  claim if splits(part.edges, part.period, fewer) { splits(whole.edges, whole.period, fewer) }

  if splits(part.edges, part.period, fewer) {
    distance = part.period / fewer
    prove every n: Integer {
      parity(whole.edges, whole.period, n.value + parts * distance)
        == parity(whole.edges, whole.period, n.value)
    } by {
      recurs_often(part.edges, part.period, distance, n.value, parts)
      prove whole.holds(n.value + parts * distance) == whole.holds(n.value)
    }
  }
}

// By Euclid's algorithm, a shorter period leads to one that divides the period.
proof fn unsplit_has_no_shorter(edges: [Int], period: Int, distance: Int) {
  require are_edges(edges, period), edges.size > 0, 0 < distance < period
  require every parts in 2..=edges.size / 2 { not splits(edges, period, parts) }
  claim not recurs(edges, period, distance)
  decreases distance

  if recurs(edges, period, distance) {
    if period % distance == 0 {
      parts = period / distance
      prove splits(edges, period, parts)
      splits_edges(edges, period, parts)

      // Each part has a run, so this is one of the splits that were ruled out.
      prove parts <= edges.size / 2
    } else {
      recurs_by_remainder(edges, period, period, distance)
      unsplit_has_no_shorter(edges, period, modulo(period, distance))
    }
  }
}

proof fn unsplit_is_shortest(edges: [Int], period: Int) {
  require are_edges(edges, period), edges.size > 0
  require every parts in 2..=edges.size / 2 { not splits(edges, period, parts) }
  claim is_shortest(edges, period)

  prove every distance in 1..period { not recurs(edges, period, distance) } by {
    unsplit_has_no_shorter(edges, period, distance)
  }
}

proof fn shift_keeps_shortest(pattern: Pattern, moved: Outline, shift: Int) {
  require moved.period == pattern.period
  require every n: Integer { moved.holds(n.value) == pattern.holds(n.value - shift) }
  claim is_shortest(moved.edges, moved.period)
}

proof fn same_members_same_period(a: Pattern, b: Pattern) {
  require every n: Integer { a.holds(n.value) == b.holds(n.value) }
  claim b.period <= a.period

  periods_are_multiples(b, a.period)
}

proof fn same_members_pass_alike(a: Pattern, b: Pattern, remainder: Int) {
  require every n: Integer { a.holds(n.value) == b.holds(n.value) }
  require a.period == b.period, a.has_minus_one == b.has_minus_one, -1 <= remainder < a.period
  claim passed(a.edges, remainder) == passed(b.edges, remainder)
  decreases remainder + 1

  if remainder >= 0 {
    same_members_pass_alike(a, b, remainder - 1)
    remainder_is(remainder, a.period, 0, remainder)
    passed_steps(a.edges, remainder)
  }
}
