// Gives a set in a finer unit, one piece at a time. Each number becomes a block of numbers.
// The result keeps to the rules in limits.stet and reach.stet.

part of repeating

fn Layout.subdivided(self, factor: Factor, limit: Period) -> Layout fails PeriodTooLong | TooFar {
  claim if succeeds {
    every n: Integer { result.holds(n.value) == @has_block(factor, n.value) }
  }

  claim if succeeds { @subdivided_period(factor) <= limit }
  claim if succeeds {
    if lcm(result.below().period, result.above().period) returns period {
      period == @subdivided_period(factor)
    }
  }

  claim if succeeds { result.keeps_to(limit) }
  claim if fails PeriodTooLong(refusal) {
    refusal.limit == limit
      and refusal.period > limit
      and @is_large(limit)
      and (refusal.period == @subdivided_period(factor)
        or @has_pattern_needing(factor, refusal.period))
  }

  claim if fails TooFar(_) { not @has_near_blocks(factor) } else { @has_near_blocks(factor) }

  // These numbers' blocks are within reach. The cuts outside them are never multiplied, since they
  // could overflow, so the set has to do without them.
  near = Span { start: -(furthest_end / factor), end: (furthest_end + 1) / factor }
  if not (@repeats_before(near.start) and @repeats_from(near.end)) { fail TooFar {} }

  // This comes before the sides are built, since their periods may not even fit in an Int.
  proof constant_has_period_one(@below())
  proof constant_has_period_one(@above())
  check_period(@subdivided_period(factor), limit)

  (below, above) = (@below().subdivided(factor), @above().subdivided(factor))
  proof sides_are_subdivided(self, factor, below.period, above.period)
  var draft = Draft.between(below, above, limit)
  draft.add_blocks(self, near, factor, limit)
  fine = draft.finish_at(near.end * factor)
  prove every n: Integer { fine.holds(n.value) == @has_block(factor, n.value) } by {
    block_is_before(n.value, factor, near.end)
  }

  prove fine.below().period == below.period and fine.above().period == above.period
  fine
}

// The shortest period of the subdivided set, which may not fit in an Int.
fn Layout.subdivided_period(self, factor: Factor) -> i128 {
  claim result >= 1

  period = lcm(@below().period, @above().period)
  if period == 1 { 1 } else { period * factor }
}

// Adds the blocks of the source's members that are in the span.
fn Draft.add_blocks(edit self, source: Layout, span: Span, factor: Factor, limit: Period)
    fails PeriodTooLong {
  proved require span.start <= span.end and is_subdivision_before(@set, source, factor, span.start)
  claim if succeeds {
    is_subdivision_before(@set, source, factor, span.end) and @set.grew_from(old @set)
  }

  claim if fails PeriodTooLong(refusal) {
    refusal.limit == limit
      and refusal.period > limit
      and source.is_large(limit)
      and source.has_pattern_needing(factor, refusal.period)
  }

  // The draft's index for each of the source's patterns that has been subdivided.
  var built = Map<Size, Size>()
  var start = span.start, allowance = Allowance.new(limit)
  while start < span.end {
    invariant span.start <= start <= span.end and is_subdivision_before(@set, source, factor, start)
    invariant @set.grew_from(old @set)
      and are_subdivided(built, source.patterns, @set.patterns, factor)
    invariant allowance.limit == limit
      and allowance.spent() <= source.members_between(span.start, start)

    started = source.pieces_through(start)
    proof follows_throughout(source, started)
    piece = Span { start, end: min(source.pieces.get(started)?.start else span.end, span.end) }
    pattern = source.pattern_after(started)
    spec so_far = Span { start: span.start, end: piece.end }
    proof counts_add_up(source, so_far.start, start, so_far.end)
    proof ranks_count_members(source, start, piece.end)
    proof rank_follows_piece(source, started, start, piece.end)
    period = pattern.subdivided_period(factor)
    if period <= limit {
      index = source.index_after(started)
      if not built.has(index) { built[index] = @index_of(pattern.subdivided(factor)) }
      @switch_at(start * factor, built[index])
    } else {
      runs = @list_blocks(pattern, piece, factor, allowance.most_runs())
      allowance.spend(runs, period)
    }

    start = piece.end
  }
}

// Adds the blocks of the pattern's members in the span, run by run. It returns the number of runs,
// and stops short once that's more than `most`.
fn Draft.list_blocks(edit self, pattern: Pattern, span: Span, factor: Factor, most: Int) -> Int {
  proved require span.start <= span.end
  claim result <= pattern.rank(span.end) - pattern.rank(span.start)
  claim @set.patterns == old @set.patterns and @set.lowest == old @set.lowest
  claim result > most or every n: Integer {
    @set.holds(n.value)
      == if quotient(n.value, factor) < span.start {
        (old @set).holds(n.value)
      } else {
        quotient(n.value, factor) < span.end and pattern.holds(quotient(n.value, factor))
      }
  }

  @switch_at(span.start * factor, no_members)
  var runs = 0, rest = span
  while runs <= most and pattern.first_run_in(rest) is some(run) {
    invariant rest.start >= span.start and rest.end == span.end
    invariant every n: Integer {
      @set.holds(n.value)
        == if quotient(n.value, factor) < span.start {
          (old @set).holds(n.value)
        } else {
          quotient(n.value, factor) < min(rest.start, span.end)
            and pattern.holds(quotient(n.value, factor))
        }
    }

    invariant rest.start <= span.end and runs <= pattern.rank(rest.start) - pattern.rank(span.start)

    proof rank_grows(pattern, rest.start, run.start)
    proof rank_grows(pattern, run.start, run.end)
    proof rank_grows(pattern, run.end, span.end)
    @switch_at(run.start * factor, all_members)
    @switch_at(run.end * factor, no_members)
    runs += 1
    rest.start = run.end
  }

  proof rank_grows(pattern, rest.start, span.end)
  runs
}
