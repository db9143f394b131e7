// Intersects two sets. Unions and differences are made from this and complements.
//
// It goes through the two sets' stretches (stretches.stet), makes a plan for each pair of patterns
// that meet (planning.stet), and builds the result by the rules in limits.stet.

part of repeating

fn intersect(left: Layout, right: Layout, limit: Period) -> Layout fails PeriodTooLong {
  claim if succeeds {
    every n: Integer {
      result.holds(n.value) == (left.holds(n.value) and right.holds(n.value))
    }
  }

  claim if succeeds { result.keeps_to(limit) }
  claim if fails PeriodTooLong(refusal) { refusal.is_justified(left, right, limit) }

  lowest = (left.lowest, right.lowest)
  highest = (left.index_after(left.pieces.size), right.index_after(right.pieces.size))
  prove every distance in 1..=limit {
    repeat_together(left, right, distance)
      == (have_joint_period(left.below(), right.below(), distance)
        and have_joint_period(left.above(), right.above(), distance))
  } by {
    ends_decide_joint_periods(left, right, distance)
  }

  below = intersect_endless(left.below(), right.below(), limit)
  above = if highest == lowest {
    copy below
  } else {
    intersect_endless(left.above(), right.above(), limit)
  }

  spec period = lcm(below.period, above.period)
  prove every distance in 1..=limit {
    if repeat_together(left, right, distance) { period <= distance }
  } by {
    joint_periods_are_multiples(below, left.below(), right.below(), distance)
    joint_periods_are_multiples(above, left.above(), right.above(), distance)
    prove distance % period == 0
  }

  // Those two patterns had to be built, so the stretches between them may as well use them too.
  var draft = Draft.between(below, above, limit), plans = Map<Pair, Plan>()
  plans[lowest] = :follow(draft.set.lowest)
  plans[highest] = :follow(draft.highest)

  cuts = cuts_of_both(left, right)
  proof follows_beyond_cuts(left, cuts)
  proof follows_beyond_cuts(right, cuts)
  last_cut = cuts.last() else return draft.finish()
  draft.add_stretches(left, right, cuts, plans, limit)
  draft.finish_at(last_cut)
}

fn intersect_endless(left: Pattern, right: Pattern, limit: Period) -> Pattern fails PeriodTooLong {
  claim if succeeds {
    every n: Integer {
      result.holds(n.value) == (left.holds(n.value) and right.holds(n.value))
    }
  }

  claim if fails PeriodTooLong(refusal) {
    refusal.limit == limit and refusal.period > limit and needs_period(left, right, refusal.period)
  }

  overlap = Overlap.of(left, right)
  check_period(overlap.period(), limit)
  overlap.pattern()
}

// Adds the intersection from the first cut to the last.
fn Draft.add_stretches(
  edit self,
  left: Layout,
  right: Layout,
  cuts: [i128],
  take plans: Map<Pair, Plan>,
  limit: Period,
) fails PeriodTooLong {
  proved require cuts.size > 0 and are_cuts_of(cuts, left) and are_cuts_of(cuts, right)
  proved require are_plans_for(plans, @set.patterns, left, right, limit)
    and is_intersection_before(@set, left, right, cuts[0])
  claim if succeeds {
    is_intersection_before(@set, left, right, cuts[cuts.size - 1]) and @set.grew_from(old @set)
  }

  claim if fails PeriodTooLong(refusal) { refusal.is_justified(left, right, limit) }

  between_cuts = stretches(left, right, cuts)
  lengths = total_lengths(between_cuts)
  var left_caches = left.pattern_caches(), right_caches = right.pattern_caches()
  var allowance = Allowance.new(limit)
  for at, stretch in between_cuts {
    invariant @set.grew_from(old @set) and are_plans_for(plans, @set.patterns, left, right, limit)
    invariant is_intersection_before(@set, left, right, cuts[at])
    invariant are_caches_for(left_caches, left, @set.patterns)
      and are_caches_for(right_caches, right, @set.patterns)
    invariant allowance.limit == limit
      and changes_over_limit(left, right, limit, cuts[0], cuts[at]) >= 2 * allowance.spent()

    pair = stretch.pair
    a = left.patterns[pair.0]
    b = right.patterns[pair.1]
    if not plans.has(pair) {
      rest = Span { start: stretch.span.start, end: cuts[cuts.size - 1] }
      plans[pair] = if is_better_to_list(a, b, limit) {
        @plan(a, b, edit right_caches[pair.1], rest, lengths[pair], limit)
      } else {
        @plan(b, a, edit left_caches[pair.0], rest, lengths[pair], limit)
      }
    }

    prove is_plan_for(plans[pair], @set.patterns, a, b, limit)

    proof part_adds_changes(left, right, limit, cuts[0], stretch, stretch.span.end - 1)
    spec so_far = Span { start: cuts[0], end: stretch.span.end }
    match edit plans[pair] {
      :follow(pattern) => @switch_at(stretch.span.start, pattern)
      :list(listing) => {
        @add_runs(listing.runs(stretch.span), listing.filling else all_members, stretch.span)
      }
      :list_over_limit(listing, period) => {
        prove changes_over_limit(left, right, limit, so_far.start, so_far.end)
            >= 2 * allowance.spent() + changes(
              listing.search.pattern,
              listing.search.other,
              stretch.span.start,
              stretch.span.end - 1,
            ) by {
          changes_commute(a, b, stretch.span.start, stretch.span.end - 1)
        }

        runs = listing.runs(stretch.span, allowance.most_runs())
        allowance.spend(runs.size, period)
        @add_runs(runs, listing.filling else all_members, stretch.span)
      }
    }
  }
}

fn total_lengths(between_cuts: [Stretch]) -> Map<Pair, i128> {
  var lengths = Map<Pair, i128>()
  for stretch in between_cuts {
    lengths.get_or_insert(stretch.pair, 0) += stretch.span.length()
  }

  lengths
}

// Has the span follow the pattern in these runs, and be empty between them.
fn Draft.add_runs(edit self, runs: [Span], pattern: Size, span: Span) {
  require every at in 1..runs.size { runs[at - 1].end <= runs[at].start }
  proved require pattern < @set.patterns.size
    and every run in runs { run.start < run.end and run.is_inside(span) }
  claim @set.patterns == old @set.patterns and @set.lowest == old @set.lowest
  claim every n: Integer {
    @set.holds(n.value)
      == if n.value < span.start {
        (old @set).holds(n.value)
      } else {
        is_in_any(runs, n.value) and @set.patterns[pattern].holds(n.value)
      }
  }

  @switch_at(span.start, no_members)
  for done, run in runs {
    invariant every earlier in runs[..done] { earlier.end <= runs[done - 1].end }
    invariant every n: Integer {
      @set.holds(n.value)
        == if n.value < span.start {
          (old @set).holds(n.value)
        } else {
          is_in_any(runs[..done], n.value) and @set.patterns[pattern].holds(n.value)
        }
    }

    @switch_at(run.start, pattern)
    @switch_at(run.end, no_members)
  }
}
