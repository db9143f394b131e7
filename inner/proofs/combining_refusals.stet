// Definitions and lemmas for the proof that no intersection is refused needlessly.

part of repeating

spec fn meet_at(a: Pattern, b: Pattern, n: Int) -> Bool { a.holds(n) and b.holds(n) }

// Whether the patterns that the two sets follow at n need a period over the limit.
spec fn is_over_limit_at(left: Layout, right: Layout, limit: Int, n: Int) -> Bool {
  left.patterns.get(pattern_at(left.lowest, left.pieces, n)) is some(a)
    and right.patterns.get(pattern_at(right.lowest, right.pieces, n)) is some(b)
    and needs_period(a, b, limit + 1)
}

// How often membership of both sets changes, at such numbers from start up to end.
spec fn changes_over_limit(left: Layout, right: Layout, limit: Int, start: Int, end: Int) -> Int {
  opaque

  range_list(start, end).count(n => {
    is_over_limit_at(left, right, limit, n)
      and (left.holds(n) and right.holds(n)) != (left.holds(n - 1) and right.holds(n - 1))
  })
}

// How often membership of both patterns changes, on the way from first to last.
spec fn changes(a: Pattern, b: Pattern, first: Int, last: Int) -> Int {
  claim result >= 0
  decreases last - first

  if last <= first { return 0 }
  changes(a, b, first, last - 1) + Int(meet_at(a, b, last) != meet_at(a, b, last - 1))
}

proof fn joint_periods_are_multiples(both: Pattern, a: Pattern, b: Pattern, distance: Int) {
  require every n: Integer {
    both.holds(n.value) == (a.holds(n.value) and b.holds(n.value))
  }

  require have_joint_period(a, b, distance)
  claim distance % both.period == 0

  periods_are_multiples(both, distance)
}

proof fn changes_grow(a: Pattern, b: Pattern, first: Int, middle: Int, last: Int) {
  require first <= middle <= last
  claim changes(a, b, first, last)
    >= changes(a, b, first, middle) + Int(meet_at(a, b, middle) != meet_at(a, b, last))
  decreases last - middle

  if middle < last { changes_grow(a, b, first, middle, last - 1) }
}

proof fn changes_commute(a: Pattern, b: Pattern, first: Int, last: Int) {
  claim changes(a, b, first, last) == changes(b, a, first, last)
  decreases last - first

  if first < last { changes_commute(a, b, first, last - 1) }
}

proof fn changes_over_limit_step(left: Layout, right: Layout, limit: Int, start: Int, n: Int) {
  require start <= n
  claim changes_over_limit(left, right, limit, start, n + 1)
    == changes_over_limit(left, right, limit, start, n) + Int(
      is_over_limit_at(left, right, limit, n)
        and (left.holds(n) and right.holds(n)) != (left.holds(n - 1) and right.holds(n - 1))
    )
}

proof fn part_adds_changes(
  left: Layout,
  right: Layout,
  limit: Int,
  start: Int,
  stretch: Stretch,
  last: Int,
) {
  require start <= stretch.span.start <= last < stretch.span.end
  require left.follows(stretch.pair.0, stretch.span), right.follows(stretch.pair.1, stretch.span)

  spec a = left.patterns[stretch.pair.0]
  spec b = right.patterns[stretch.pair.1]

  claim changes_over_limit(left, right, limit, start, last + 1)
    >= changes_over_limit(left, right, limit, start, stretch.span.start)
      + if needs_period(a, b, limit + 1) { changes(a, b, stretch.span.start, last) } else { 0 }

  decreases last - stretch.span.start

  changes_over_limit_step(left, right, limit, start, last)
  if stretch.span.start < last {
    part_adds_changes(left, right, limit, start, stretch, last - 1)
  }
}

// Each change is next to a member of the result, which is the intersection or its complement.
proof fn changes_need_members(
  left: Layout,
  right: Layout,
  limit: Int,
  holds: pure fn(Int) -> Bool,
  is_union: Bool,
  start: Int,
  end: Int,
) {
  require every n: Integer {
    holds(n.value) == ((left.holds(n.value) and right.holds(n.value)) != is_union)
  }

  require start <= end
  claim changes_over_limit(left, right, limit, start, end) + Int(holds(end - 1))
    <= 2 * range_list(start - 1, end).count(holds)
  decreases end - start

  if start < end {
    changes_need_members(left, right, limit, holds, is_union, start, end - 1)
    changes_over_limit_step(left, right, limit, start, end - 1)
  }
}

proof fn small_results_are_kept(
  left: Layout,
  right: Layout,
  limit: Period,
  holds: pure fn(Int) -> Bool,
  is_union: Bool,
) {
  require every n: Integer {
    holds(n.value) == ((left.holds(n.value) and right.holds(n.value)) != is_union)
  }

  claim if is_small(holds, limit) {
    every refusal: PeriodTooLong { not refusal.is_justified(left, right, limit) }
  }

  if is_small(holds, limit) {
    prove every bound: Integer {
      if every n: Integer { not (is_beyond(n.value, bound.value) and holds(n.value)) } {
        repeat_together(left, right, 1)
      }
    } by {
      further = Integer { value: bound.value + 1 }
      prove repeat_beyond(left, right, 1, further.value)
    }

    prove every span: Span {
      changes_over_limit(left, right, limit, span.start, span.end) <= 2 * min(limit, 1_000_000)
    } by {
      if span.start <= span.end {
        changes_need_members(left, right, limit, holds, is_union, span.start, span.end)
      }
    }
  }
}
