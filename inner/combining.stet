// Intersects two sets. Unions and differences are made from this and complements.

part of repeating

// What to do in the stretches where one pair of patterns meets.
type Plan =
  | follow(Size)
  // This is only chosen where it's smaller than the pattern would be, so it needs no allowance.
  | list(Listing)
  // This has the intersection's period, for the refusal if the allowance runs out.
  | list_over_limit(Listing, i128)

// Lists the runs of the search's pattern. Each is filled with the other pattern, if that's within
// the limit and so has an index in the draft, and otherwise with a list of the other's runs.
data Listing { search: Search, filling: Size? }

// What has been worked out about one of a set's patterns. It may meet thousands of the other set's,
// and they mustn't each pay for its runs.
type Notes { echoes: Echoes, index_in_draft: Size? }

fn Layout.blank_notes(self) -> List<Notes> {
  @patterns.map(pattern => Notes { echoes: Echoes.new(pattern), index_in_draft: none })
}

fn intersect(left: Layout, right: Layout, limit: Period) -> Layout fails PeriodTooLong {
  claim if succeeds {
    every n: Integer {
      result.holds(n.value) == (left.holds(n.value) and right.holds(n.value))
    }
  }

  claim if succeeds { result.keeps_to(limit) }
  claim if fails PeriodTooLong(refusal) { refusal.is_justified(left, right, limit) }

  lowest = (left.lowest, right.lowest)
  highest = (left.index_after(left.pieces.size), right.index_after(right.pieces.size))
  prove every distance in 1..=limit {
    repeat_together(left, right, distance)
      == (have_joint_period(left.below(), right.below(), distance)
        and have_joint_period(left.above(), right.above(), distance))
  } by {
    ends_decide_joint_periods(left, right, distance)
  }

  below = intersect_endless(left.below(), right.below(), limit)
  above = if highest == lowest {
    copy below
  } else {
    intersect_endless(left.above(), right.above(), limit)
  }

  spec period = lcm(below.period, above.period)
  prove every distance in 1..=limit {
    if repeat_together(left, right, distance) { period <= distance }
  } by {
    joint_periods_are_multiples(below, left.below(), right.below(), distance)
    joint_periods_are_multiples(above, left.above(), right.above(), distance)
    prove distance % period == 0
  }

  // Those two patterns had to be built, so the stretches between them may as well use them too.
  var draft = Draft.between(below, above, limit), plans = Map<Pair, Plan>()
  plans[lowest] = :follow(draft.set.lowest)
  plans[highest] = :follow(draft.highest)

  cuts = cuts_of_both(left, right)
  proof follows_beyond_cuts(left, cuts)
  proof follows_beyond_cuts(right, cuts)
  last_cut = cuts.last() else return draft.finish()
  draft.add_stretches(left, right, cuts, plans, limit)
  draft.finish_at(last_cut)
}

fn intersect_endless(left: Pattern, right: Pattern, limit: Period) -> Pattern fails PeriodTooLong {
  claim if succeeds {
    every n: Integer {
      result.holds(n.value) == (left.holds(n.value) and right.holds(n.value))
    }
  }

  claim if fails PeriodTooLong(refusal) {
    refusal.limit == limit and refusal.period > limit and needs_period(left, right, refusal.period)
  }

  overlap = Overlap.of(left, right)
  check_period(overlap.period(), limit)
  overlap.pattern()
}

// Adds the intersection from the first cut to the last.
fn Draft.add_stretches(
  edit self,
  left: Layout,
  right: Layout,
  cuts: [i128],
  take plans: Map<Pair, Plan>,
  limit: Period,
) fails PeriodTooLong {
  proved require cuts.size > 0 and are_cuts_of(cuts, left) and are_cuts_of(cuts, right)
  proved require are_plans_for(plans, @set.patterns, left, right, limit)
    and is_intersection_before(@set, left, right, cuts[0])
  claim if succeeds {
    is_intersection_before(@set, left, right, cuts[cuts.size - 1]) and @set.grew_from(old @set)
  }

  claim if fails PeriodTooLong(refusal) { refusal.is_justified(left, right, limit) }

  between_cuts = stretches(left, right, cuts)
  lengths = total_lengths(between_cuts)
  var left_notes = left.blank_notes(), right_notes = right.blank_notes()
  var allowance = Allowance.new(limit)
  for at, stretch in between_cuts {
    invariant @set.grew_from(old @set) and are_plans_for(plans, @set.patterns, left, right, limit)
    invariant is_intersection_before(@set, left, right, cuts[at])
    invariant are_notes_on(left_notes, left, @set.patterns)
      and are_notes_on(right_notes, right, @set.patterns)
    invariant allowance.limit == limit
      and changes_over_limit(left, right, limit, cuts[0], cuts[at]) >= 2 * allowance.spent()

    pair = stretch.pair
    a = left.patterns[pair.0]
    b = right.patterns[pair.1]
    if not plans.has(pair) {
      rest = Span { start: stretch.span.start, end: cuts[cuts.size - 1] }
      plans[pair] = if is_better_to_list(a, b, limit) {
        @plan(a, b, edit right_notes[pair.1], rest, lengths[pair], limit)
      } else {
        @plan(b, a, edit left_notes[pair.0], rest, lengths[pair], limit)
      }
    }

    prove is_plan_for(plans[pair], @set.patterns, a, b, limit)

    proof part_adds_changes(left, right, limit, cuts[0], stretch, stretch.span.end - 1)
    spec so_far = Span { start: cuts[0], end: stretch.span.end }
    match edit plans[pair] {
      :follow(pattern) => @switch_at(stretch.span.start, pattern)
      :list(listing) => {
        @add_runs(listing.runs(stretch.span), listing.filling else all_members, stretch.span)
      }
      :list_over_limit(listing, period) => {
        prove changes_over_limit(left, right, limit, so_far.start, so_far.end)
            >= 2 * allowance.spent() + changes(
              listing.search.pattern,
              listing.search.other,
              stretch.span.start,
              stretch.span.end - 1,
            ) by {
          changes_commute(a, b, stretch.span.start, stretch.span.end - 1)
        }

        runs = listing.runs(stretch.span, allowance.most_runs())
        allowance.spend(runs.size, period)
        @add_runs(runs, listing.filling else all_members, stretch.span)
      }
    }
  }
}

fn total_lengths(between_cuts: [Stretch]) -> Map<Pair, i128> {
  var lengths = Map<Pair, i128>()
  for stretch in between_cuts {
    lengths.get_or_insert(stretch.pair, 0) += stretch.span.length()
  }

  lengths
}

// A list would be of a pattern that's too long to keep, or else of the one with fewer runs.
fn is_better_to_list(left: Pattern, right: Pattern, limit: Period) -> Bool {
  if (left.period > limit) != (right.period > limit) {
    left.period > limit
  } else {
    i128(left.run_count()) * right.period <= i128(right.run_count()) * left.period
  }
}

// Two patterns' intersection is built if it's within the limit, and if the stretches where they
// meet, whose total length is given, repeat it often enough for that to be smaller than a list.
// Those stretches are all in the span. The notes are on the other pattern.
fn Draft.plan(
  edit self,
  listed: Pattern,
  other: Pattern,
  edit notes: Notes,
  span: Span,
  length: i128,
  limit: Period,
) -> Plan {
  from listed, other
  proved require notes.are_on(other, @set.patterns)
  claim is_plan_for(result, @set.patterns, listed, other, limit) and @set.grew_from(old @set)
  claim notes.are_on(other, @set.patterns)
  claim every n: Integer { @set.holds(n.value) == (old @set).holds(n.value) }

  can_fill = other.period <= limit
  repeats_to_pay = if can_fill {
    max(runs_per_run(listed, other) / cost_of_listed_run, 1)
  } else {
    1
  }

  longest_to_build = min(length / repeats_to_pay, limit)
  long_period: i128? = if sparse_ranks(other, listed, limit) is some(ranks) {
    if ranks.is_empty() { return :follow(no_members) }

    period = period_of_ranks(edit notes.echoes, ranks)
    if period <= longest_to_build {
      if ranks.is_constant() { return :follow(@index_from(edit notes)) }

      selection = Selection { members: other, positions: ranks, offset: 0 }
      return :follow(@index_of(selection.pattern(Int(period))))
    }

    // Even the two patterns' common period is within the limit.
    none
  } else {
    overlap = Overlap.of(listed, other)
    period = overlap.period()
    if overlap.is_empty() { return :follow(no_members) }
    if period <= longest_to_build { return :follow(@index_of(overlap.pattern())) }
    if period > limit { period } else { none }
  }

  listing = Listing {
    search: Search.new(listed, other, span),
    filling: if can_fill { @index_from(edit notes) } else { none },
  }

  if long_period is some(period) { :list_over_limit(listing, period) } else { :list(listing) }
}

// As `index_of`, which would hash all of the pattern's runs each time.
fn Draft.index_from(edit self, edit notes: Notes) -> Size {
  proved require notes.are_on(notes.echoes.pattern, @set.patterns)
  claim notes.are_on(old notes.echoes.pattern, @set.patterns) and notes.index_in_draft == result
  claim @set.grew_from(old @set)
  claim every n: Integer { @set.holds(n.value) == (old @set).holds(n.value) }

  index = notes.index_in_draft else @index_of(notes.echoes.pattern)
  notes.index_in_draft = index
  index
}

// About how many of the inner pattern's runs fit in one of the outer's.
fn runs_per_run(outer: Pattern, inner: Pattern) -> i128 {
  if outer.is_constant() { return 0 }

  mean_length = outer.members_per_period() / outer.run_count()
  mean_length * inner.run_count() / inner.period
}

// The runs to fill in the span. It stops short once it has more than `most`.
fn Listing.runs(edit self, span: Span, most: Int = Int.max_value()) -> List<Span> {
  claim @filling == old @filling
  claim @search.pattern == old @search.pattern and @search.other == old @search.other
  claim if result.size <= most {
    every n in span.start..span.end {
      (@search.pattern.holds(n) and @search.other.holds(n))
        == (is_in_any(result, n) and (@filling is none or @search.other.holds(n)))
    }
  }

  claim every run in result { run.start < run.end and run.is_inside(span) }

  spec all_changes = changes(old @search.pattern, old @search.other, span.start, span.end - 1)
  claim all_changes >= 2 * (result.size - 1)

  var runs = List<Span>(), rest = span
  while runs.size <= most and @search.first_run_in(rest) is some(found) {
    invariant rest.start >= span.start and rest.end == span.end
    invariant every run in runs {
      span.start <= run.start < run.end <= rest.start and run.end <= span.end
    }

    invariant every n in span.start..rest.start {
      (@search.pattern.holds(n) and @search.other.holds(n))
        == (is_in_any(runs, n) and (@filling is none or @search.other.holds(n)))
    }

    invariant if runs.last() is some(last) {
      meet_at(@search.pattern, @search.other, last.start)
        and (rest.start == span.end or not meet_at(@search.pattern, @search.other, rest.start))
        and changes(@search.pattern, @search.other, span.start, last.start) >= 2 * (runs.size - 1)
        and all_changes >= 2 * (runs.size - 1)
    }

    prove changes(@search.pattern, @search.other, span.start, found.start) >= 2 * runs.size by {
      if runs.last() is some(last) {
        changes_grow(@search.pattern, @search.other, span.start, rest.start, found.start)
      }
    }

    end = if @filling is none { @search.other.edge_after(found.start) } else { none }
    rest.start = min(found.end, end else found.end)
    runs.push(Span { start: found.start, end: rest.start })
  }

  runs
}

// Has the span follow the pattern in these runs, and be empty between them.
fn Draft.add_runs(edit self, runs: [Span], pattern: Size, span: Span) {
  require every at in 1..runs.size { runs[at - 1].end <= runs[at].start }
  proved require pattern < @set.patterns.size
    and every run in runs { run.start < run.end and run.is_inside(span) }
  claim @set.patterns == old @set.patterns and @set.lowest == old @set.lowest
  claim every n: Integer {
    @set.holds(n.value)
      == if n.value < span.start {
        (old @set).holds(n.value)
      } else {
        is_in_any(runs, n.value) and @set.patterns[pattern].holds(n.value)
      }
  }

  @switch_at(span.start, no_members)
  for done, run in runs {
    invariant every earlier in runs[..done] { earlier.end <= runs[done - 1].end }
    invariant every n: Integer {
      @set.holds(n.value)
        == if n.value < span.start {
          (old @set).holds(n.value)
        } else {
          is_in_any(runs[..done], n.value) and @set.patterns[pattern].holds(n.value)
        }
    }

    @switch_at(run.start, pattern)
    @switch_at(run.end, no_members)
  }
}
