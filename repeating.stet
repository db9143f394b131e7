// Sets of integers that repeat, such as every third number after ten.
//
// A set holds integers of any size, though it's built and asked about with Ints. It's a value, so
// each operation returns a new set.
//
// This file has all that a caller sees: the ways to start a set, the questions, the operations, and
// last the failures. A set is held as a layout (inner/layout.stet) of patterns
// (inner/pattern.stet).

pub module

part inner/combining
part inner/comparing
part inner/draft
part inner/layout
part inner/limits
part inner/pick_planning
part inner/picking
part inner/planning
part inner/ranks
part inner/reach
part inner/showing
part inner/stretches
part inner/subdividing
part inner/proofs/combining
part inner/proofs/combining_refusals
part inner/proofs/ends
part inner/proofs/limits
part inner/proofs/pick_refusals
part inner/proofs/picking
part inner/proofs/ranks
part inner/proofs/reach
part inner/proofs/sets
part inner/proofs/subdividing
part inner/proofs/subdivision_refusals

import ./inner/common_members { sparse_ranks }
import ./inner/echoes { Echoes }
import ./inner/intersection { Intersection }
import ./inner/multiples { block_is_before, modulo, product_is_multiple, quotient, remainder_is }
import ./inner/overlap { Overlap }
import ./inner/pattern {
  Pattern, constant_has_period_one, have_joint_period, needs_period, period_has_members,
  periods_are_multiples, rank_grows, rank_steps, ranks_are_ordered, ranks_repeat, repeats_itself,
  same_members_are_equal,
}
import ./inner/remainders { lcm }
import ./inner/search { Search }
import ./inner/selection { Patch, Selection, end_of, picks_grow, picks_recur, picks_step }
import ./inner/selection_period { PickedPeriods }
import ./inner/span { Span }

pub type Period = pattern.Period

pub type Factor = pattern.Factor

// The claims range over this, so that they cover integers of any size.
pub type Integer = multiples.Integer

// The distance from one member of a progression to the next. A negative step counts down.
pub type Step = Int where it != 0 and it > Int.min_value()

pub type RepeatingSet {
  layout: Layout,
  // Item k is the number of members from the first piece's start up to piece k's, which lets a
  // count skip the pieces in its range.
  totals: List<i128>,
}
  claim @totals.size == @layout.pieces.size and are_totals_of(@totals, @layout)

// Whether an integer of any size is a member. The claims are written in terms of this.
pub spec fn RepeatingSet.holds(self, n: Int) -> Bool { @layout.holds(n) }

// The position that n has if it's a member, by a count of the members between it and the origin.
pub spec fn RepeatingSet.position(self, origin: Int, n: Int) -> Int {
  opaque

  if n >= origin {
    range_list(origin, n).count(m => @holds(m))
  } else {
    -range_list(n, origin).count(m => @holds(m))
  }
}

// Whether moving by this distance keeps the membership of every integer that's far enough from 0.
pub spec fn RepeatingSet.has_period(self, distance: Int) -> Bool {
  opaque

  any bound: Integer {
    every n: Integer {
      if is_beyond(n.value, bound.value) { @holds(n.value + distance) == @holds(n.value) }
    }
  }
}

pub spec fn RepeatingSet.repeats_within(self, limit: Int) -> Bool {
  any distance in 1..=limit { @has_period(distance) }
}

pub spec fn is_beyond(n: Int, bound: Int) -> Bool { n > bound or n < -bound }

fn RepeatingSet.new(take layout: Layout) -> RepeatingSet {
  claim identical(result.layout, old layout)

  RepeatingSet { totals: layout.totals(), layout }
}

fn RepeatingSet.of_pattern(take pattern: Pattern) -> RepeatingSet {
  RepeatingSet.new(Layout { patterns: [pattern], lowest: 0, pieces: [] })
}

// The set with no members.
pub fn empty() -> RepeatingSet {
  claim every n: Integer { not result.holds(n.value) }

  RepeatingSet.of_pattern(Pattern.constant(false))
}

// Every integer.
pub fn integers() -> RepeatingSet {
  claim every n: Integer { result.holds(n.value) }

  RepeatingSet.of_pattern(Pattern.constant(true))
}

// Just these members, which may be in any order and may repeat.
pub fn of(members: [Int]) -> RepeatingSet {
  claim every n: Integer {
    result.holds(n.value) == any member in members { member == n.value }
  }

  RepeatingSet.new(Layout.of(members))
}

// The numbers start, start + step, start + 2 * step and so on. They go on forever, or else as far
// as `end`, which is a member if a step lands on it. An end that's behind the start leaves none.
pub fn progression(start: Int, step: Step, end: Int? = none) -> RepeatingSet {
  claim every n: Integer {
    result.holds(n.value)
      == ((n.value - start) % step.abs() == 0
        and if step > 0 {
          is_between(start, n.value, end)
        } else {
          is_between(end, n.value, start)
        })
  }

  pattern = blocks(start, 1, step.abs())
  if step > 0 { cut(pattern, start, end) } else { cut(pattern, end, start) }
}

// The numbers from first to last, including both.
pub fn between(first: Int, last: Int) -> RepeatingSet {
  claim every n: Integer { result.holds(n.value) == (first <= n.value <= last) }

  progression(first, 1, last)
}

// Every integer that differs from `member` by a multiple of the period, in both directions.
pub fn congruent(member: Int, period: Period) -> RepeatingSet {
  claim every n: Integer { result.holds(n.value) == ((n.value - member) % period == 0) }

  cycle(member, 1, period)
}

// The `length` numbers that begin at `start`, repeated every period in both directions. Four days
// on and three off is `cycle(first_day, 4, 7)`.
pub fn cycle(start: Int, length: Int, period: Period) -> RepeatingSet {
  require length >= 0
  claim every n: Integer {
    result.holds(n.value) == (modulo(n.value - start, period) < length)
  }

  RepeatingSet.of_pattern(blocks(start, length, period))
}

fn blocks(start: Int, length: Int, period: Period) -> Pattern {
  claim every n: Integer {
    result.holds(n.value) == (modulo(n.value - start, period) < length)
  }

  Pattern.repeating([Span { start, end: i128(start) + length }], period)
}

spec fn is_between(first: Int?, n: Int, last: Int?) -> Bool { (first else n) <= n <= (last else n) }

// The pattern's members from first to last, where none means that there's no such end.
fn cut(pattern: Pattern, first: Int?, last: Int?) -> RepeatingSet {
  claim every n: Integer {
    result.holds(n.value) == (pattern.holds(n.value) and is_between(first, n.value, last))
  }

  if first is some(low) and last is some(high) and high < low { return empty() }

  var draft = Draft.new(if first is none { pattern } else { Pattern.constant(false) })
  if first is some(low) { draft.switch_at(low, draft.index_of(pattern)) }
  if last is some(high) { draft.switch_at(i128(high) + 1, no_members) }
  RepeatingSet.new(draft.finish())
}

// Whether n is a member.
pub fn RepeatingSet.has(self, n: Int) -> Bool {
  claim result == @holds(n)

  @layout.patterns[@layout.index_at(n)].has(n)
}

// Whether no integer at all is a member, even beyond the range of an Int.
pub fn RepeatingSet.is_empty(self) -> Bool {
  claim result == every n: Integer { not @holds(n.value) }

  proof side_is_endless(@layout, false)
  @layout.below().is_empty()
    and (@layout.pieces.is_empty() or @layout.first_from(@layout.pieces[0].start) is none)
}

// Whether the members come to an end in both directions.
pub fn RepeatingSet.is_finite(self) -> Bool {
  claim result == any bound: Integer {
    every n: Integer { not (is_beyond(n.value, bound.value) and @holds(n.value)) }
  }

  proof ends_decide_finiteness(@layout)
  @layout.below().is_empty() and @layout.above().is_empty()
}

// The least p > 0 such that n and n + p are both members or both not, for every n that's far enough
// from 0. So ends and exceptions don't count, and a finite set's period is 1.
pub fn RepeatingSet.period(self) -> Period {
  claim @has_period(result) and every shorter in 1..result { not @has_period(shorter) }

  period = Int(lcm(@layout.below().period, @layout.above().period))
  prove every distance in 1..=period { @has_period(distance) == (distance == period) } by {
    ends_decide_periods(self, distance)
    prove (distance % period == 0) == (distance == period)
    prove @has_period(distance) == (distance % period == 0)
  }

  period
}

// The least member that's greater than n, or none if there isn't one.
pub fn RepeatingSet.next_after(self, n: Int) -> Int? fails BeyondInt {
  claim if succeeds and result is some(next) {
    next > n and @holds(next) and every m in n + 1..next { not @holds(m) }
  }

  claim if succeeds and result is none {
    every m: Integer { m.value <= n or not @holds(m.value) }
  }

  claim if fails BeyondInt { member } {
    member > Int.max_value() and @holds(member) and every m in n + 1..member { not @holds(m) }
  }

  member = try @layout.first_from(i128(n) + 1)
  Int.of(member) else fail BeyondInt { member }
}

// The greatest member that's less than n, or none if there isn't one.
pub fn RepeatingSet.previous_before(self, n: Int) -> Int? fails BeyondInt {
  claim if succeeds and result is some(previous) {
    previous < n and @holds(previous) and every m in previous + 1..n { not @holds(m) }
  }

  claim if succeeds and result is none {
    every m: Integer { m.value >= n or not @holds(m.value) }
  }

  claim if fails BeyondInt { member } {
    member < Int.min_value() and @holds(member) and every m in member + 1..n { not @holds(m) }
  }

  proof previous_is_at_minus_one(self, n)
  @member_at(n, -1)
}

// The number of members from first to last, including both. That can be too many for an Int.
// It takes a few binary searches, however many members, ends and exceptions are in the range.
pub fn RepeatingSet.count(self, first: Int, last: Int) -> i128 {
  claim result == range_list(first, last + 1).count(n => @holds(n))

  if last < first { return 0 }

  end = i128(last) + 1
  (first_piece, last_piece) = (@layout.pieces_through(first), @layout.pieces_through(last))
  if first_piece == last_piece { return @layout.count_in_piece(first_piece, first, end) }

  (first_cut, last_cut) = (@layout.pieces[first_piece].start, @layout.pieces[last_piece - 1].start)
  proof counts_add_up(@layout, @layout.pieces[0].start, first_cut, last_cut)
  proof counts_add_up(@layout, first, first_cut, last_cut)
  proof counts_add_up(@layout, first, last_cut, end)
  @layout.count_in_piece(first_piece, first, first_cut)
    + (@totals[last_piece - 1] - @totals[first_piece])
    + @layout.count_in_piece(last_piece, last_cut, end)
}

// The position of n, or none if it isn't a member. The least member at or above the origin has
// position 0, and the greatest one below it has -1. Like a count, it can be too large for an Int.
pub fn RepeatingSet.position_of(self, origin: Int, n: Int) -> i128? {
  claim if result is some(position) {
    @holds(n) and position == @position(origin, n)
  } else {
    not @holds(n)
  }

  if @has(n) { @rank_of(n) - @rank_of(origin) } else { none }
}

// The member that has this position, or none if the members run out before it.
pub fn RepeatingSet.member_at(self, origin: Int, position: Int) -> Int? fails BeyondInt {
  claim if succeeds and result is some(member) {
    @holds(member) and @position(origin, member) == position
  }

  claim if succeeds and result is none {
    every n: Integer {
      not (@holds(n.value) and @position(origin, n.value) == position)
    }
  }

  claim if fails BeyondInt { member } {
    @holds(member)
      and @position(origin, member) == position
      and not (Int.min_value() <= member <= Int.max_value())
  }

  member = try @member_with_rank(@rank_of(origin) + position)
  Int.of(member) else fail BeyondInt { member }
}

// Every integer that isn't a member.
pub fn RepeatingSet.complement(self) -> RepeatingSet {
  claim every n: Integer { result.holds(n.value) != @holds(n.value) }

  RepeatingSet.new(@layout.complement())
}

// The set with the distance added to each member.
pub fn RepeatingSet.shifted(self, distance: Int) -> RepeatingSet {
  claim every n: Integer { result.holds(n.value) == @holds(n.value - distance) }

  RepeatingSet.new(@layout.shifted(distance))
}

// The set with these members too. An exception doesn't change the period, so there's no limit.
// Each call copies the set, so pass many exceptions at once.
pub fn RepeatingSet.including(self, members: [Int]) -> RepeatingSet {
  claim every n: Integer {
    result.holds(n.value) == (@holds(n.value) or any member in members { member == n.value })
  }

  RepeatingSet.new(@layout.complement().without(members).complement())
}

// The set without these numbers, which needn't be members.
pub fn RepeatingSet.excluding(self, numbers: [Int]) -> RepeatingSet {
  claim every n: Integer {
    result.holds(n.value) == (@holds(n.value) and every number in numbers { number != n.value })
  }

  RepeatingSet.new(@layout.without(numbers))
}

// Sets are == exactly when they have the same members, however they were built.
RepeatingSet is Equal {
  fn equals(self, other: RepeatingSet) -> Bool {
    claim result == every n: Integer { @holds(n.value) == other.holds(n.value) }

    have_same_members(@layout, other.layout)
  }
}

// Whether no integer is in both sets. This has an answer even if their intersection is refused.
pub fn RepeatingSet.is_disjoint_from(self, other: RepeatingSet) -> Bool {
  claim result == every n: Integer { not (@holds(n.value) and other.holds(n.value)) }

  not have_common_member(@layout, other.layout)
}

// Whether every member of this set is in the other.
pub fn RepeatingSet.is_subset_of(self, other: RepeatingSet) -> Bool {
  claim result == every n: Integer { not @holds(n.value) or other.holds(n.value) }

  is_subset(@layout, other.layout)
}

// A set prints as its pieces, as in {5; 1 mod 3 in 10..}. A longer text than 10,000 characters is
// cut, and ends with "…".
RepeatingSet is Shown {
  fn text(self) -> Text {
    claim result.size <= 10_000

    describe(@layout)
  }
}

// The longest period that a union, an intersection, a difference, a pick or a subdivision may have,
// unless its caller gives another limit. Time and memory can grow in proportion to that period.
pub const default_limit: Period = 1_000_000

// The integers that are in both sets.
//
// It fails if the result's shortest period is over the limit, whatever the two sets' own periods
// are. It also fails if a stretch between two ends has such a period, and too many runs to list.
pub fn RepeatingSet.intersection(
  self,
  other: RepeatingSet,
  limit: Period = default_limit,
) -> RepeatingSet fails PeriodTooLong {
  claim if succeeds {
    every n: Integer {
      result.holds(n.value) == (@holds(n.value) and other.holds(n.value))
    }
  }

  claim if succeeds { result.period() <= limit and result.repeats_within(limit) }
  claim if is_small(n => @holds(n) and other.holds(n), limit) { succeeds }
  claim if fails PeriodTooLong(refusal) { refusal.is_justified(@layout, other.layout, limit) }

  proof small_results_are_kept(
    @layout,
    other.layout,
    limit,
    n => @holds(n) and other.holds(n),
    false,
  )
  RepeatingSet.new(intersect(@layout, other.layout, limit))
}

// The integers that are in either set. The limit is as for `intersection`.
pub fn RepeatingSet.union(self, other: RepeatingSet, limit: Period = default_limit) -> RepeatingSet
    fails PeriodTooLong {
  claim if succeeds {
    every n: Integer {
      result.holds(n.value) == (@holds(n.value) or other.holds(n.value))
    }
  }

  claim if succeeds { result.period() <= limit and result.repeats_within(limit) }
  claim if is_small(n => @holds(n) or other.holds(n), limit) { succeeds }
  claim if fails PeriodTooLong(refusal) {
    refusal.is_justified(@layout.complement(), other.layout.complement(), limit)
  }

  proof small_results_are_kept(
    @layout.complement(),
    other.layout.complement(),
    limit,
    n => @holds(n) or other.holds(n),
    true,
  )
  RepeatingSet.new(intersect(@layout.complement(), other.layout.complement(), limit).complement())
}

// The members that aren't in the other set. The limit is as for `intersection`.
pub fn RepeatingSet.difference(
  self,
  other: RepeatingSet,
  limit: Period = default_limit,
) -> RepeatingSet fails PeriodTooLong {
  claim if succeeds {
    every n: Integer {
      result.holds(n.value) == (@holds(n.value) and not other.holds(n.value))
    }
  }

  claim if succeeds { result.period() <= limit and result.repeats_within(limit) }
  claim if is_small(n => @holds(n) and not other.holds(n), limit) { succeeds }
  claim if fails PeriodTooLong(refusal) {
    refusal.is_justified(@layout, other.layout.complement(), limit)
  }

  proof small_results_are_kept(
    @layout,
    other.layout.complement(),
    limit,
    n => @holds(n) and not other.holds(n),
    false,
  )
  RepeatingSet.new(intersect(@layout, other.layout.complement(), limit))
}

// The members whose positions from the origin are in the other set. Positions that no member has
// are ignored. The limit is as for `intersection`.
//
// It fails with `TooLarge` once the set's size passes 25 million, or 25 times the limit if that's
// more. Each piece counts 1, and each different pattern counts 10 plus its runs.
pub fn RepeatingSet.picked(
  self,
  origin: Int,
  positions: RepeatingSet,
  limit: Period = default_limit,
) -> RepeatingSet fails PeriodTooLong | TooFar | TooLarge {
  claim if succeeds {
    every n: Integer {
      result.holds(n.value) == (@holds(n.value) and positions.holds(@position(origin, n.value)))
    }
  }

  claim if succeeds { result.period() <= limit and result.repeats_within(limit) }
  claim if fails PeriodTooLong(refusal) {
    refusal.limit == limit
      and refusal.period > limit
      and not is_small(n => @holds(n) and positions.holds(@position(origin, n)), limit)
  }

  claim if succeeds {
    is_within_reach(n => @holds(n) and positions.holds(@position(origin, n)))
  }

  claim if fails TooFar(_) {
    not is_within_reach(n => @holds(n) and positions.holds(@position(origin, n)))
  }

  pick = Pick { set: self, positions: positions.layout, origin_rank: @rank_of(origin) }
  proof small_picks_are_kept(pick, n => @holds(n) and positions.holds(@position(origin, n)), limit)
  proof settling_is_within_reach(pick, n => @holds(n) and positions.holds(@position(origin, n)))
  RepeatingSet.new(pick.layout(limit))
}

// The set in a finer unit, where each member n becomes the `factor` numbers from n * factor up.
// Days become hours with a factor of 24. The limit is as for `intersection`.
pub fn RepeatingSet.subdivided(self, factor: Factor, limit: Period = default_limit) -> RepeatingSet
    fails PeriodTooLong | TooFar {
  claim if succeeds {
    every n: Integer { result.holds(n.value) == @holds(n.value.floor_div(factor)) }
  }

  claim if succeeds {
    result.period() == if @period() == 1 { 1 } else { @period() * factor }
  }

  claim if succeeds { result.period() <= limit and result.repeats_within(limit) }
  claim if fails PeriodTooLong(refusal) {
    refusal.limit == limit
      and refusal.period > limit
      and not is_small(n => @holds(n.floor_div(factor)), limit)
  }

  claim if fails PeriodTooLong(refusal) {
    (@period() > 1 and refusal.period == @period() * factor)
      or @layout.has_pattern_needing(factor, refusal.period)
  }

  claim if succeeds { is_within_reach(n => @holds(n.floor_div(factor))) }
  claim if fails TooFar(_) { not is_within_reach(n => @holds(n.floor_div(factor))) }

  proof small_subdivisions_are_kept(@layout, factor, n => @holds(n.floor_div(factor)), limit)
  proof near_blocks_are_within_reach(@layout, factor, n => @holds(n.floor_div(factor)))
  RepeatingSet.new(@layout.subdivided(factor, limit))
}

// The failures, each with the terms in which the calls' claims say when it may happen.

// The member that was asked for exists, but is too large or too small for an Int.
pub data BeyondInt { member: i128 }

BeyondInt is Shown {
  fn text(self) -> Text {
    size = if @member < 0 { "small" } else { "large" }
    "the member is {@member}, which is too {size} for an Int"
  }
}

// The result, or some part of it, has this shortest period.
pub data PeriodTooLong { period: i128, limit: Period }

PeriodTooLong is Shown {
  fn text(self) -> Text {
    "the result needs a period of {@period}, but `limit` is {@limit}"
  }
}

// When an intersection may be refused. A union has the periods and the changes of the intersection
// of the complements. Either no distance within the limit is a period of the result, or the
// stretches that have no such period have too many runs, each of which changes membership twice.
spec fn PeriodTooLong.is_justified(self, left: Layout, right: Layout, limit: Period) -> Bool {
  @limit == limit
    and @period > limit
    and ((every distance in 1..=limit { not repeat_together(left, right, distance) })
      or any span: Span {
        changes_over_limit(left, right, limit, span.start, span.end) > 2 * min(limit, 1_000_000)
      })
}

// Whether these are finitely many numbers, and no more than the limit or a million.
pub spec fn is_small(holds: pure fn(Int) -> Bool, limit: Int) -> Bool {
  (any bound: Integer {
    every n: Integer { not (is_beyond(n.value, bound.value) and holds(n.value)) }
  })
    and every first: Integer {
      every end: Integer {
        range_list(first.value, end.value).count(holds) <= min(limit, 1_000_000)
      }
    }
}

// A picked or subdivided set would need an end or an exception more than 10^30 from 0.
pub data TooFar {}

TooFar is Shown {
  fn text(self) -> Text {
    "the result needs an end or an exception more than 10^30 from 0"
  }
}

// Whether these numbers need no such end or exception, since they simply repeat from there outward.
pub spec fn is_within_reach(holds: pure fn(Int) -> Bool) -> Bool {
  any distance: Integer {
    distance.value > 0 and repeats_out_of_reach(holds, distance.value)
  }
}

pub spec fn repeats_out_of_reach(holds: pure fn(Int) -> Bool, distance: Int) -> Bool {
  reach = 1_000_000_000_000_000_000_000_000_000_000
  every n: Integer {
    (n.value <= reach or holds(n.value + distance) == holds(n.value))
      and (n.value >= -reach or holds(n.value - distance) == holds(n.value))
  }
}

// A picked set's size would be more than this.
pub data TooLarge { most: i128 }

TooLarge is Shown {
  fn text(self) -> Text {
    "the result is too large to hold, since `limit` allows a size of {@most}"
  }
}
