// Definitions and lemmas for the proofs about patterns.

part of pattern

spec fn are_edges(edges: [Int], period: Int) -> Bool {
  edges.size % 2 == 0 and is_rising(edges) and every edge in edges { 0 <= edge < period }
}

spec fn is_rising(edges: [Int]) -> Bool {
  every j in 0..edges.size {
    every i in 0..j { edges[i] < edges[j] }
  }
}

spec fn passed(edges: [Int], remainder: Int) -> Int { edges.count(edge => edge <= remainder) }

spec fn covers(ranges: [(Int, Int)], n: Int) -> Bool {
  any range in ranges { range.0 <= n < range.1 }
}

spec fn is_repeating(edges: [Int], stride: Int, distance: Int) -> Bool {
  stride >= 0 and every at in stride..edges.size { edges[at] - edges[at - stride] == distance }
}

// The edges that have been passed are the first ones.
proof fn passed_splits(edges: [Int], remainder: Int) {
  require is_rising(edges)
  claim 0 <= passed(edges, remainder) <= edges.size
  claim every i in 0..edges.size { (edges[i] <= remainder) == (i < passed(edges, remainder)) }
  claim passed(edges, remainder) == 0 or edges[passed(edges, remainder) - 1] <= remainder
  claim passed(edges, remainder) == edges.size or edges[passed(edges, remainder)] > remainder

  if edges.size > 0 { passed_splits(edges[..edges.size - 1], remainder) }
}

proof fn passed_is(edges: [Int], remainder: Int, count: Int) {
  require is_rising(edges), 0 <= count <= edges.size
  require count == 0 or edges[count - 1] <= remainder
  require count == edges.size or edges[count] > remainder
  claim passed(edges, remainder) == count
}

proof fn repeats_apart(edges: [Int], stride: Int, distance: Int, at: Int, times: Int) {
  require is_repeating(edges, stride, distance),
    at >= 0,
    times >= 0,
    at + times * stride < edges.size
  claim edges[at + times * stride] == edges[at] + times * distance
  decreases times

  if times > 0 { repeats_apart(edges, stride, distance, at, times - 1) }
}

// Each earlier part adds an even number of edges, so the first part decides membership.
proof fn part_holds(edges: [Int], stride: Int, period: Int, parts: Int, n: Int) {
  require period > 0,
    parts > 0,
    stride > 0,
    stride % 2 == 0,
    edges.size == stride * parts,
    stride <= edges.size
  require are_edges(edges, period * parts),
    is_repeating(edges, stride, period),
    edges[stride - 1] < period
  claim passed(edges, n.floor_mod(period * parts)) % 2
    == passed(edges[..stride], n.floor_mod(period)) % 2

  place = n.floor_mod(period * parts)
  earlier = place / period
  remainder = place % period
  remainder_is(n, period, n.floor_div(period * parts) * parts + earlier, remainder)
  prove 0 <= earlier < parts
  within = passed(edges[..stride], remainder)
  passed_splits(edges[..stride], remainder)
  if within > 0 {
    repeats_apart(edges, stride, period, within - 1, earlier)
  } else if earlier > 0 {
    repeats_apart(edges, stride, period, stride - 1, earlier - 1)
  }

  if within < stride {
    repeats_apart(edges, stride, period, within, earlier)
  } else if earlier + 1 < parts {
    repeats_apart(edges, stride, period, 0, earlier + 1)
  }

  passed_is(edges, place, within + earlier * stride)
}

proof fn run_is_filled(pattern: Pattern, index: Int) {
  require 0 <= index < pattern.edges.size / 2
  claim pattern.fills(pattern.run(index))

  run = pattern.run(index)
  prove every n in run.start..run.end { pattern.holds(n) } by {
    passed_splits(pattern.edges, modulo(n, pattern.period))
  }
}

// The index of the run that a member is in.
spec fn run_of(pattern: Pattern, n: Int) -> Int {
  through = passed(pattern.edges, modulo(n, pattern.period))
  if through == 0 { pattern.edges.size / 2 - 1 } else { (through - 1) / 2 }
}

proof fn member_is_in_run(pattern: Pattern, n: Int) {
  require pattern.holds(n), pattern.edges.size > 0
  claim 0 <= run_of(pattern, n) < pattern.edges.size / 2
  claim pattern.run(run_of(pattern, n)).repeats_at(n, pattern.period)

  passed_splits(pattern.edges, modulo(n, pattern.period))
  start = pattern.run(run_of(pattern, n)).start
  remainder_of_difference(n, start, pattern.period)
}

spec fn are_totals(totals: [Int], edges: [Int]) -> Bool {
  0 < totals.size <= edges.size / 2 + 1 and totals[0] == 0 and every pair in 1..totals.size {
    totals[pair] == totals[pair - 1] + edges[2 * pair - 1] - edges[2 * pair - 2]
  }
}

spec fn enclosed_within(pattern: Pattern, remainder: Int) -> Int {
  through = passed(pattern.edges, remainder)
  pattern.enclosed[through / 2]
    + if through % 2 == 1 { remainder - pattern.edges[through - 1] } else { 0 }
}

spec fn enclosed_total(pattern: Pattern, n: Int) -> Int {
  quotient(n, pattern.period) * pattern.enclosed[pattern.edges.size / 2]
    + enclosed_within(pattern, modulo(n, pattern.period))
}

proof fn enclosed_steps(pattern: Pattern, remainder: Int) {
  claim enclosed_within(pattern, remainder + 1) - enclosed_within(pattern, remainder)
    == passed(pattern.edges, remainder) % 2

  passed_splits(pattern.edges, remainder)
}

proof fn total_steps(pattern: Pattern, n: Int) {
  claim enclosed_total(pattern, n + 1) - enclosed_total(pattern, n)
    == passed(pattern.edges, modulo(n, pattern.period)) % 2

  (period, remainder) = (pattern.period, modulo(n, pattern.period))
  if remainder + 1 == period {
    remainder_is(n + 1, period, quotient(n, period) + 1, 0)
    passed_is(pattern.edges, period, pattern.edges.size)
    passed_is(pattern.edges, -1, 0)
    enclosed_steps(pattern, -1)
  }
}

proof fn count_is_difference(pattern: Pattern, start: Int, end: Int) {
  require start <= end
  claim range_list(start, end).count(n => pattern.holds(n))
    == if pattern.has_minus_one {
      end - start - (enclosed_total(pattern, end) - enclosed_total(pattern, start))
    } else {
      enclosed_total(pattern, end) - enclosed_total(pattern, start)
    }

  decreases end - start

  if start < end {
    count_is_difference(pattern, start, end - 1)
    total_steps(pattern, end - 1)
  }
}

pub proof fn repeat_is_member(pattern: Pattern, span: Span, n: Int, period: Int) {
  require pattern.fills(span), span.repeats_at(n, period), period % pattern.period == 0
  claim pattern.holds(n)

  repeats_itself(pattern, n, span.place_of(n, period))
}
