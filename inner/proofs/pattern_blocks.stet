// Lemmas about a pattern whose numbers have become blocks.

part of pattern

proof fn passed_blocks(edges: [Int], moved: [Int], factor: Int, n: Int) {
  require factor > 0, moved.size == edges.size
  require every i in 0..edges.size { moved[i] == edges[i] * factor }
  claim passed(moved, n) == passed(edges, quotient(n, factor))

  if edges.size > 0 {
    passed_blocks(edges[..edges.size - 1], moved[..edges.size - 1], factor, n)
  }
}

proof fn blocks_repeat(n: Int, factor: Int, period: Int) {
  require factor > 0, period > 0
  claim quotient(modulo(n, period * factor), factor) == modulo(quotient(n, factor), period)

  block = quotient(n, factor)
  place = modulo(block, period) * factor + modulo(n, factor)
  remainder_is(n, period * factor, quotient(block, period), place)
}

pub proof fn constant_has_period_one(pattern: Pattern) {
  claim pattern.is_constant() == (pattern.period == 1)
}

// Membership only changes between blocks, so a period is a whole number of them, and that number is
// a period of the original.
proof fn blocks_have_no_shorter(pattern: Pattern, fine: Pattern, factor: Int) {
  require factor > 0, not pattern.is_constant()
  require every n: Integer {
    fine.holds(n.value) == pattern.holds(quotient(n.value, factor))
  }

  claim fine.period >= pattern.period * factor

  (edge, blocks) = (pattern.edges[0], quotient(fine.period, factor))
  passed_at_edge(pattern.edges, 0)
  passed_at_ends(pattern.edges, pattern.period)
  prove pattern.holds(edge) != pattern.holds(edge - 1)
  block_follows(pattern, fine, factor, edge, 0)
  block_follows(pattern, fine, factor, edge - 1, factor - 1)
  repeats_itself(fine, edge * factor + fine.period, edge * factor)

  // A period of part of a block would move that edge inside one.
  if modulo(fine.period, factor) > 0 {
    block_follows(pattern, fine, factor, edge + blocks, modulo(fine.period, factor))
    block_follows(pattern, fine, factor, edge + blocks, modulo(fine.period, factor) - 1)
  }

  prove fine.period == blocks * factor
  prove every n: Integer { pattern.holds(n.value + blocks) == pattern.holds(n.value) } by {
    block_follows(pattern, fine, factor, n.value, 0)
    block_follows(pattern, fine, factor, n.value + blocks, 0)
    repeats_itself(fine, n.value * factor + fine.period, n.value * factor)
  }

  periods_are_multiples(pattern, blocks)
  prove blocks >= pattern.period
}

proof fn block_follows(pattern: Pattern, fine: Pattern, factor: Int, block: Int, offset: Int) {
  require 0 <= offset < factor
  require every n: Integer {
    fine.holds(n.value) == pattern.holds(quotient(n.value, factor))
  }

  claim fine.holds(block * factor + offset) == pattern.holds(block)
}
