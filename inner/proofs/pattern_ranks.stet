// Lemmas about the ranks of a pattern's members.

part of pattern

pub proof fn rank_steps(pattern: Pattern, n: Int) {
  claim pattern.rank(n + 1) == pattern.rank(n) + Int(pattern.holds(n))

  total_steps(pattern, n)
}

pub proof fn rank_grows(pattern: Pattern, start: Int, end: Int) {
  claim if start <= end { 0 <= pattern.rank(end) - pattern.rank(start) <= end - start }
  claim if start < end and pattern.holds(start) { pattern.rank(start) < pattern.rank(end) }
  decreases end - start

  if start < end {
    rank_grows(pattern, start, end - 1)
    rank_steps(pattern, end - 1)
  }
}

// Two numbers are in the order of their ranks, if the second is a member.
pub proof fn ranks_are_ordered(pattern: Pattern, n: Int, member: Int) {
  claim if pattern.holds(member) { (n <= member) == (pattern.rank(n) <= pattern.rank(member)) }

  rank_grows(pattern, n, member)
  rank_grows(pattern, member, n)
}

pub proof fn rank_is_steady(pattern: Pattern, start: Int, end: Int, is_member: Bool) {
  require start <= end, every n in start..end { pattern.holds(n) == is_member }
  claim pattern.rank(end) == pattern.rank(start) + if is_member { end - start } else { 0 }
  decreases end - start

  if start < end {
    rank_is_steady(pattern, start, end - 1, is_member)
    rank_steps(pattern, end - 1)
  }
}

pub proof fn full_has_ranks(pattern: Pattern, n: Int) {
  require pattern.is_constant(), not pattern.is_empty()
  claim pattern.holds(n) and pattern.rank(n) == n
}

proof fn rank_in_period(pattern: Pattern, remainder: Int) {
  require 0 <= remainder <= pattern.period

  spec enclosed = enclosed_within(pattern, remainder)

  claim pattern.rank(remainder)
    == if pattern.has_minus_one { remainder - enclosed } else { enclosed }
  claim pattern.rank(0) == 0
    and enclosed_within(pattern, pattern.period) == pattern.enclosed[pattern.edges.size / 2]

  passed_is(pattern.edges, -1, 0)
  enclosed_steps(pattern, -1)
  if remainder == pattern.period { remainder_is(remainder, pattern.period, 1, 0) }
}

// Each lap of any of a pattern's periods adds as much to a rank. For membership, which repeats too,
// use `repeats_itself`.
pub proof fn ranks_repeat(pattern: Pattern, n: Int, period: Int, laps: Int) {
  require period % pattern.period == 0
  claim pattern.rank(n + laps * period) == pattern.rank(n) + laps * pattern.rank(period)
  claim pattern.rank(0) == 0

  (shortest, times) = (pattern.period, period / pattern.period)
  rank_in_period(pattern, shortest)
  remainder_is(period, shortest, times, 0)
  remainder_is(
    n + laps * period,
    shortest,
    quotient(n, shortest) + laps * times,
    modulo(n, shortest),
  )
}

pub proof fn period_has_members(pattern: Pattern) {
  claim pattern.is_empty() or 1 <= pattern.rank(pattern.period) <= pattern.period

  member = modulo(pattern.some_member(), pattern.period)
  repeats_itself(pattern, member, pattern.some_member())
  rank_in_period(pattern, 0)
  rank_grows(pattern, 0, member)
  rank_grows(pattern, member, pattern.period)
}

// The member with a rank is as far into the numbers after this many edges as its rank is.
proof fn rank_is_between_edges(pattern: Pattern, through: Int, rank: Int) {
  require 0 <= through <= pattern.edges.size

  spec start = if through == 0 { 0 } else { pattern.edges[through - 1] }
  spec end = if through == pattern.edges.size { pattern.period } else { pattern.edges[through] }
  spec member = start + rank - pattern.rank(start)

  claim if pattern.rank(start) <= rank < pattern.rank(end) {
    pattern.holds(member) and pattern.rank(member) == rank
  }

  if pattern.rank(start) <= rank < pattern.rank(end) {
    is_member = pattern.has_minus_one != (through % 2 == 1)
    prove every n in start..end { pattern.holds(n) == is_member } by {
      passed_is(pattern.edges, n, through)
    }

    rank_is_steady(pattern, start, end, is_member)
    rank_is_steady(pattern, start, member, is_member)
  }
}

proof fn pairs_enclose(pattern: Pattern, pairs: Int) {
  require 1 <= pairs <= pattern.edges.size / 2
  claim pattern.enclosed[pairs] >= pairs
  claim pattern.edges[2 * pairs - 1] - pattern.enclosed[pairs] >= pairs - 1
  decreases pairs

  if pairs > 1 { pairs_enclose(pattern, pairs - 1) }
}

// A span of a period or more has a member for each run.
pub proof fn runs_have_members(pattern: Pattern, start: Int, end: Int) {
  require start + pattern.period <= end
  claim pattern.run_count() <= pattern.rank(end) - pattern.rank(start)

  ranks_repeat(pattern, start, pattern.period, 1)
  rank_grows(pattern, start + pattern.period, end)
  rank_in_period(pattern, pattern.period)
  if pattern.edges.size > 0 { pairs_enclose(pattern, pattern.edges.size / 2) }
}
