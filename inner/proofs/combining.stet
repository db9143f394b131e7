// Definitions for the proof that an intersection has just the right members.

part of repeating

spec fn is_intersection_before(set: Layout, left: Layout, right: Layout, end: Int) -> Bool {
  every n: Integer {
    if n.value < end {
      set.holds(n.value) == (left.holds(n.value) and right.holds(n.value))
    }
  }
}

spec fn is_in_any(runs: [Span], n: Int) -> Bool {
  any run in runs { run.start <= n < run.end }
}

spec fn is_plan_for(
  plan: Plan,
  patterns: [Pattern],
  left: Pattern,
  right: Pattern,
  limit: Period,
) -> Bool {
  match plan {
    :follow(index) => index < patterns.size and every n: Integer {
      patterns[index].holds(n.value) == (left.holds(n.value) and right.holds(n.value))
    }
    :list(listing) => listing.is_for(patterns, left, right)
    :list_over_limit(listing, period) =>
      listing.is_for(patterns, left, right) and period > limit and needs_period(left, right, period)
  }
}

spec fn Listing.is_for(self, patterns: [Pattern], left: Pattern, right: Pattern) -> Bool {
  ((@search.pattern == left and @search.other == right)
      or (@search.pattern == right and @search.other == left))
    and if @filling is some(index) {
      index < patterns.size and patterns[index] == @search.other
    } else {
      true
    }
}

spec fn are_plans_for(
  plans: Map<Pair, Plan>,
  patterns: [Pattern],
  left: Layout,
  right: Layout,
  limit: Period,
) -> Bool {
  every pair, plan in plans {
    pair.0 < left.patterns.size
      and pair.1 < right.patterns.size
      and is_plan_for(plan, patterns, left.patterns[pair.0], right.patterns[pair.1], limit)
  }
}

spec fn PatternCache.is_for(self, pattern: Pattern, patterns: [Pattern]) -> Bool {
  @echoes.pattern == pattern and @source.is_for(pattern, patterns)
}

spec fn are_caches_for(caches: [PatternCache], set: Layout, patterns: [Pattern]) -> Bool {
  caches.size == set.patterns.size
    and every at in 0..caches.size { caches[at].is_for(set.patterns[at], patterns) }
}
