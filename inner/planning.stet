// Decides whether an intersection builds the pattern where two others meet, or lists its runs.
// The period that this goes by comes from intersection.stet, and the runs from search.stet.

part of repeating

// What to do in the stretches where one pair of patterns meets.
type Plan =
  | follow(Size)
  // This is only chosen where it's smaller than the pattern would be, so it needs no allowance.
  | list(Listing)
  // This has the intersection's period, for the refusal if the allowance runs out.
  | list_over_limit(Listing, i128)

// What has been worked out about one of a set's patterns. It may meet thousands of the other set's,
// and they mustn't each pay for its runs.
type PatternCache { source: SourcePattern, echoes: Echoes }

fn Layout.pattern_caches(self) -> List<PatternCache> {
  @patterns.map(pattern => PatternCache {
    source: SourcePattern.new(pattern),
    echoes: Echoes.new(pattern),
  })
}

// A list would be of a pattern that's too long to keep, or else of the one with fewer runs.
fn is_better_to_list(left: Pattern, right: Pattern, limit: Period) -> Bool {
  if (left.period > limit) != (right.period > limit) {
    left.period > limit
  } else {
    i128(left.run_count()) * right.period <= i128(right.run_count()) * left.period
  }
}

// Plans for the stretches where two patterns meet, which are all in the span and have this total
// length. The cache is the other pattern's.
fn Draft.plan(
  edit self,
  listed: Pattern,
  other: Pattern,
  edit cache: PatternCache,
  span: Span,
  length: i128,
  limit: Period,
) -> Plan {
  from listed, other
  proved require cache.is_for(other, @set.patterns)
  claim is_plan_for(result, @set.patterns, listed, other, limit) and @set.grew_from(old @set)
  claim cache.is_for(other, @set.patterns)
  claim every n: Integer { @set.holds(n.value) == (old @set).holds(n.value) }

  both = Intersection.of(listed, other, edit cache.echoes, limit) else return :follow(no_members)
  if both.period <= longest_to_build(listed, other, length, limit) {
    if both.is_all_of_right() { return :follow(@index_of_source(edit cache.source)) }
    return :follow(@index_of(both.pattern()))
  }

  listing = Listing {
    search: Search.new(listed, other, span),
    filling: if other.period <= limit { @index_of_source(edit cache.source) } else { none },
  }

  if both.is_over(limit) { :list_over_limit(listing, both.period) } else { :list(listing) }
}

// An intersection is built if it's within the limit, and if the given length repeats it often
// enough for that to be smaller than a list.
fn longest_to_build(listed: Pattern, other: Pattern, length: i128, limit: Period) -> i128 {
  claim result <= limit

  can_fill = other.period <= limit
  repeats_to_pay = if can_fill {
    max(runs_per_run(listed, other) / cost_of_listed_run, 1)
  } else {
    1
  }

  min(length / repeats_to_pay, limit)
}

// About how many of the inner pattern's runs fit in one of the outer's.
fn runs_per_run(outer: Pattern, inner: Pattern) -> i128 {
  if outer.is_constant() { return 0 }

  mean_length = outer.members_per_period() / outer.run_count()
  mean_length * inner.run_count() / inner.period
}

// Lists the runs of the search's pattern. Each is filled with the other pattern, if that's within
// the limit and so has an index in the draft, and otherwise with a list of the other's runs.
data Listing { search: Search, filling: Size? }

// The runs to fill in the span. It stops short once it has more than `most`.
fn Listing.runs(edit self, span: Span, most: Int = Int.max_value()) -> List<Span> {
  claim @filling == old @filling
  claim @search.pattern == old @search.pattern and @search.other == old @search.other
  claim if result.size <= most {
    every n in span.start..span.end {
      (@search.pattern.holds(n) and @search.other.holds(n))
        == (is_in_any(result, n) and (@filling is none or @search.other.holds(n)))
    }
  }

  claim every run in result { run.start < run.end and run.is_inside(span) }

  spec all_changes = changes(old @search.pattern, old @search.other, span.start, span.end - 1)
  claim all_changes >= 2 * (result.size - 1)

  var runs = List<Span>(), rest = span
  while runs.size <= most and @search.first_run_in(rest) is some(found) {
    invariant rest.start >= span.start and rest.end == span.end
    invariant every run in runs {
      span.start <= run.start < run.end <= rest.start and run.end <= span.end
    }

    invariant every n in span.start..rest.start {
      (@search.pattern.holds(n) and @search.other.holds(n))
        == (is_in_any(runs, n) and (@filling is none or @search.other.holds(n)))
    }

    invariant if runs.last() is some(last) {
      meet_at(@search.pattern, @search.other, last.start)
        and (rest.start == span.end or not meet_at(@search.pattern, @search.other, rest.start))
        and changes(@search.pattern, @search.other, span.start, last.start) >= 2 * (runs.size - 1)
        and all_changes >= 2 * (runs.size - 1)
    }

    prove changes(@search.pattern, @search.other, span.start, found.start) >= 2 * runs.size by {
      if runs.last() is some(last) {
        changes_grow(@search.pattern, @search.other, span.start, rest.start, found.start)
      }
    }

    end = if @filling is none { @search.other.edge_after(found.start) } else { none }
    rest.start = min(found.end, end else found.end)
    runs.push(Span { start: found.start, end: rest.start })
  }

  runs
}
