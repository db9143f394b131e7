// A set of integers that repeats forever in both directions.
//
// A pattern is stored as its edges, which are the numbers n where just one of n - 1 and n is a
// member. So its size goes by its runs of consecutive members, and not by its period, and its
// complement is as small as it is. It's always reduced to its shortest period, so two patterns
// have the same members exactly when they're ==.

part proofs/pattern, proofs/pattern_blocks, proofs/pattern_ranks, proofs/shortest

import ./multiples {
  Integer, modulo, quotient, remainder_is, remainder_of_difference, same_remainder, wrapped,
}
import ./span { Span }

pub type Period = Int where it >= 1

// How many numbers of a finer unit make up one of a coarser unit.
pub type Factor = Int where it >= 1

pub type Pattern {
  pub readonly period: Period,
  has_minus_one: Bool,
  // The edges in 0..period, in order. There's an even number of them.
  edges: List<Int>,
  // The edges pair up around the numbers whose membership differs from that of -1. Item k is how
  // many numbers the first k pairs enclose, which lets a count skip the runs.
  enclosed: List<Int>,
}
  claim are_edges(@edges, @period)
  claim @enclosed.size == @edges.size / 2 + 1 and are_totals(@enclosed, @edges)
  claim is_shortest(@edges, @period)

// The meaning of a pattern. Membership flips at each edge on the way from -1 to n's remainder.
pub spec fn Pattern.holds(self, n: Int) -> Bool {
  @has_minus_one != (passed(@edges, modulo(n, @period)) % 2 == 1)
}

// Whether every number in the span is a member.
pub spec fn Pattern.fills(self, span: Span) -> Bool {
  every n in span.start..span.end { @holds(n) }
}

// What `rank_of` returns, for an integer of any size.
pub spec fn Pattern.rank(self, n: Int) -> Int {
  opaque

  if @has_minus_one { n - enclosed_total(self, n) } else { enclosed_total(self, n) }
}

// Whether moving by this distance keeps every integer's membership.
pub spec fn Pattern.has_period(self, distance: Int) -> Bool {
  opaque

  every n: Integer { @holds(n.value + distance) == @holds(n.value) }
}

// The same, for membership of both patterns at once.
pub spec fn have_joint_period(a: Pattern, b: Pattern, distance: Int) -> Bool {
  opaque

  every n: Integer {
    (a.holds(n.value + distance) and b.holds(n.value + distance))
      == (a.holds(n.value) and b.holds(n.value))
  }
}

// Whether the two patterns' intersection has no shorter period than this.
pub spec fn needs_period(a: Pattern, b: Pattern, period: Int) -> Bool {
  every distance in 1..period { not have_joint_period(a, b, distance) }
}

Pattern is Equal

// A pattern's edges at a period that may not be the shortest.
type Outline { period: Period, has_minus_one: Bool, edges: List<Int> }
  claim are_edges(@edges, @period)

spec fn Outline.holds(self, n: Int) -> Bool { @has_minus_one != (parity(@edges, @period, n) == 1) }

fn Outline.run_count(self) -> Int { @edges.size / 2 }

fn Pattern.of_edges(period: Period, has_minus_one: Bool, take edges: List<Int>) -> Pattern {
  proved require are_edges(edges, period) and is_shortest(edges, period)
  claim result.period == period
    and result.has_minus_one == has_minus_one
    and result.edges == old edges

  var enclosed: List<Int> = [0]
  for pair in 0..edges.size / 2 {
    enclosed.push(enclosed[pair] + (edges[2 * pair + 1] - edges[2 * pair]))
  }

  Pattern { period, has_minus_one, edges, enclosed }
}

// Every integer, or none.
pub fn Pattern.constant(is_full: Bool) -> Pattern {
  claim result.period == 1 and every n: Integer { result.holds(n.value) == is_full }

  Pattern.of_edges(1, is_full, [])
}

// The members of the spans, repeated at every multiple of the period. The spans may lie anywhere,
// be empty or overlap.
pub fn Pattern.repeating(spans: [Span], period: Period) -> Pattern {
  claim every n: Integer {
    result.holds(n.value) == any span in spans { span.repeats_at(n.value, period) }
  }

  claim period % result.period == 0

  Outline.of_bounds(merge(fold_into_period(spans, period), period), period).reduced()
}

// The starts and ends of the runs that the sorted ranges make.
fn merge(ranges: [(Int, Int)], period: Period) -> List<Int> {
  proved require every range in ranges { 0 <= range.0 < range.1 <= period }
  proved require every j in 0..ranges.size {
    every i in 0..j { ranges[i].0 <= ranges[j].0 }
  }

  claim are_edges(result, period + 1)
  claim every n: Int { (passed(result, n) % 2 == 1) == covers(ranges, n) }

  var bounds = List<Int>()
  for at, (start, end) in ranges {
    invariant are_edges(bounds, period + 1)
    invariant bounds.is_empty() or (at > 0 and bounds[bounds.size - 2] <= ranges[at - 1].0)
    invariant every n: Int { (passed(bounds, n) % 2 == 1) == covers(ranges[..at], n) }

    if bounds.last() is some(reached) and start <= reached {
      bounds[bounds.size - 1] = max(reached, end)
    } else {
      bounds.extend([start, end])
    }
  }

  bounds
}

// A run that reaches the end of the period either ends at 0 or joins the one that starts there.
fn Outline.of_bounds(take bounds: List<Int>, period: Period) -> Outline {
  proved require are_edges(bounds, period + 1)
  claim result.period == period
  claim every n: Integer {
    result.holds(n.value) == (passed(old bounds, modulo(n.value, period)) % 2 == 1)
  }

  has_minus_one = bounds.last() == period
  if has_minus_one {
    _ = bounds.pop()
    if bounds[0] == 0 { _ = bounds.remove(0) } else { bounds.insert(0, 0) }
  }

  Outline { period, has_minus_one, edges: bounds }
}

// Moves the spans into 0..period, splits those that cross its end, and sorts them.
fn fold_into_period(spans: [Span], period: Period) -> List<(Int, Int)> {
  claim every range in result { 0 <= range.0 < range.1 <= period }
  claim every j in 0..result.size {
    every i in 0..j { result[i].0 <= result[j].0 }
  }

  claim every n: Integer {
    covers(result, modulo(n.value, period))
      == any span in spans { span.repeats_at(n.value, period) }
  }

  var folded = List<(Int, Int)>()
  for at, span in spans {
    invariant every n: Integer {
      covers(folded, modulo(n.value, period))
        == any done in spans[..at] { done.repeats_at(n.value, period) }
    }

    prove every n: Integer {
      modulo(n.value - span.start, period)
        == wrapped(modulo(n.value, period) - modulo(span.start, period), period)
    } by {
      remainder_of_difference(n.value, span.start, period)
    }

    if span.is_empty() { continue }
    if span.length() >= period { return [(0, period)] }

    start = Int(span.start.floor_mod(period))
    length = Int(span.length())
    if length <= period - start {
      folded.push((start, start + length))
    } else {
      folded.extend([(start, period), (0, length - (period - start))])
    }
  }

  folded.sort_by_int(((start, _)) => start)
  folded
}

// The same members at their shortest period. A shorter period cuts both the period and the runs
// into equal parts, so only the factors of the number of runs have to be tried.
fn Outline.reduced(take self) -> Pattern {
  claim every n: Integer { result.holds(n.value) == (old self).holds(n.value) }
  claim (old @period) % result.period == 0

  if @edges.is_empty() { return Pattern.constant(@has_minus_one) }

  var outline = take self, parts = 2
  while parts <= outline.run_count() {
    invariant every n: Integer { outline.holds(n.value) == (old self).holds(n.value) }

    if outline.first_part(parts) is some(shorter) {
      prove every fewer in 2..parts { not splits(shorter.edges, shorter.period, fewer) } by {
        part_splits_no_better(outline, shorter, parts, fewer)
      }

      outline = shorter
    } else {
      parts += 1
    }
  }

  proof unsplit_is_shortest(outline.edges, outline.period)
  Pattern.of_edges(outline.period, outline.has_minus_one, take outline.edges)
}

// The first of this many equal parts of the period, if they're all alike.
fn Outline.first_part(self, parts: Int) -> Outline? {
  require 2 <= parts <= @edges.size / 2
  claim if result is some(shorter) {
    @period % shorter.period == 0 and every n: Integer { shorter.holds(n.value) == @holds(n.value) }
  }

  claim if result is some(shorter) { shorter.period * parts == @period and shorter.edges.size > 0 }
  claim if result is none { not splits(@edges, @period, parts) }

  proof splits_edges(@edges, @period, parts)
  if @run_count() % parts != 0 or @period % parts != 0 { return none }

  stride = 2 * (@run_count() / parts)
  period = @period / parts
  if not repeats(@edges, stride, period) { return none }

  proof repeats_apart(@edges, stride, period, stride - 1, parts - 1)
  shorter = Outline { period, has_minus_one: @has_minus_one, edges: copy @edges[..stride] }
  prove every n: Integer { shorter.holds(n.value) == @holds(n.value) } by {
    part_holds(@edges, stride, period, parts, n.value)
  }

  shorter
}

// Whether each edge is the given distance from the one that's `stride` places before it.
fn repeats(edges: [Int], stride: Int, distance: Int) -> Bool {
  require stride >= 0
  claim result == is_repeating(edges, stride, distance)

  every at in stride..edges.size { edges[at] - edges[at - stride] == distance }
}

pub fn Pattern.has(self, n: i128) -> Bool {
  claim result == @holds(n)

  @has_minus_one != (@edges_through(Int(n.floor_mod(@period))) % 2 == 1)
}

// The number of edges in 0..=remainder.
fn Pattern.edges_through(self, remainder: Int) -> Int {
  claim result == passed(@edges, remainder) and 0 <= result <= @edges.size
  claim every i in 0..@edges.size { (@edges[i] <= remainder) == (i < result) }

  @edges.partition_point(edge => edge <= remainder)
}

pub fn Pattern.complement(self) -> Pattern {
  claim every n: Integer { result.holds(n.value) != @holds(n.value) }

  Pattern { ..self, has_minus_one: not @has_minus_one }
}

pub fn Pattern.shifted(self, distance: Int) -> Pattern {
  claim every n: Integer { result.holds(n.value) == @holds(n.value - distance) }

  offset = distance.floor_mod(@period)

  // The edges from this one on move past the end of the period, and so come first.
  staying = @edges_through(@period - offset - 1)
  edges = @edges[staying..].map(edge => edge - (@period - offset))
    + @edges[..staying].map(edge => edge + offset)
  moved = Outline { period: @period, has_minus_one: @has_minus_one != (staying % 2 == 1), edges }
  prove every n: Integer { moved.holds(n.value) == @holds(n.value - distance) } by {
    remainder_of_difference(n.value, distance, @period)
    passed_splits(moved.edges, modulo(n.value, @period))
    passed_splits(@edges, modulo(n.value - distance, @period))
  }

  proof shift_keeps_shortest(self, moved, distance)
  Pattern.of_edges(@period, moved.has_minus_one, take moved.edges)
}

// The shortest period of what `subdivided` returns, which may not fit in an Int.
pub fn Pattern.subdivided_period(self, factor: Factor) -> i128 {
  if @is_constant() { 1 } else { i128(@period) * factor }
}

// Each number becomes a block of `factor` numbers. That only moves the edges apart.
pub fn Pattern.subdivided(self, factor: Factor) -> Pattern {
  require @subdivided_period(factor) <= Int.max_value()
  claim every n: Integer { result.holds(n.value) == @holds(quotient(n.value, factor)) }
  claim result.period == @subdivided_period(factor)

  if @is_constant() { return self }

  edges = @edges.map(edge => edge * factor)
  moved = Outline { period: @period * factor, has_minus_one: @has_minus_one, edges }
  prove every n: Integer { moved.holds(n.value) == @holds(quotient(n.value, factor)) } by {
    passed_blocks(@edges, moved.edges, factor, modulo(n.value, moved.period))
    blocks_repeat(n.value, factor, @period)
  }

  fine = moved.reduced()
  proof blocks_have_no_shorter(self, fine, factor)
  fine
}

pub fn Pattern.is_constant(self) -> Bool { @edges.is_empty() }

pub fn Pattern.is_empty(self) -> Bool { @is_constant() and not @has_minus_one }

// The number of runs in each period, which is 0 for a constant pattern.
pub fn Pattern.run_count(self) -> Int { @edges.size / 2 }

// How often membership changes on the way from the span's start to its end.
pub fn Pattern.edge_count_in(self, span: Span) -> i128 {
  laps = span.end.floor_div(@period) - span.start.floor_div(@period)
  laps * @edges.size
    + @edges_through(Int(span.end.floor_mod(@period)))
    - @edges_through(Int(span.start.floor_mod(@period)))
}

// An edge in any period, with its index in `edges`, from which the next one takes no search.
data Edge { at: i128, index: Size }

// Whether this is the first edge that's greater than n.
spec fn Pattern.is_next_edge(self, n: Int, edge: Edge) -> Bool {
  edge.index < @edges.size
    and @edges[edge.index] == modulo(edge.at, @period)
    and edge.at > n
    and @holds(edge.at) != @holds(n)
    and every m in n..edge.at { @holds(m) == @holds(n) }
}

fn Pattern.find_edge_after(self, n: i128) -> Edge {
  proved require not @is_constant()
  claim @is_next_edge(n, result)

  remainder = Int(n.floor_mod(@period))
  @next_edge(n, remainder, @edges_through(remainder))
}

fn Pattern.step_from(self, edge: Edge) -> Edge {
  proved require edge.index < @edges.size and @edges[edge.index] == modulo(edge.at, @period)
  claim @is_next_edge(edge.at, result)

  @next_edge(edge.at, @edges[edge.index], edge.index + 1)
}

// The first edge after n, given its remainder and how many edges are at or before that.
fn Pattern.next_edge(self, n: i128, remainder: Int, through: Int) -> Edge {
  proved require not @is_constant()
  proved require remainder == modulo(n, @period) and through == passed(@edges, remainder)
  claim @is_next_edge(n, result)

  proof passed_splits(@edges, remainder)
  base = n - remainder
  if through < @edges.size {
    Edge { at: base + @edges[through], index: through }
  } else {
    Edge { at: base + @period + @edges[0], index: 0 }
  }
}

// The least edge that's greater than n. Only a constant pattern has none.
pub fn Pattern.edge_after(self, n: i128) -> i128? {
  claim (result is none) == @edges.is_empty()
  claim if result is some(edge) {
    edge > n and @holds(edge) != @holds(n) and every m in n..edge { @holds(m) == @holds(n) }
  }

  if @is_constant() { none } else { @find_edge_after(n).at }
}

// How many numbers from n on are all members or all not, up to the most that's asked for.
pub fn Pattern.steady_length(self, n: i128, most: i128) -> i128 {
  claim min(1, most) <= result <= most and every m in n..n + result { @holds(m) == @holds(n) }

  if @edge_after(n) is some(edge) { min(edge - n, most) } else { most }
}

// The least member that's at least n.
pub fn Pattern.first_from(self, n: i128) -> i128? {
  if @has(n) { n } else { @edge_after(n) }
}

// The first run of members in the span, cut to fit it.
pub fn Pattern.first_run_in(self, span: Span) -> Span? {
  claim every n in span.start..(result?.start else span.end) { not @holds(n) }
  claim if result is some(run) { run.start < run.end and run.is_inside(span) and @fills(run) }
  claim if result is some(run) { run.end == span.end or not @holds(run.end) }

  start = try @first_from(span.start)
  if start >= span.end { return none }
  Span { start, end: min(@edge_after(start) else span.end, span.end) }
}

// The runs that start in 0..period, in order. The last may end beyond the period. A constant
// pattern has none, even if it's full.
pub fn Pattern.runs(self) -> List<Span> {
  claim result.is_empty() == @is_constant()
  claim every run in result {
    0 <= run.start < @period and run.start < run.end <= run.start + @period and @fills(run)
  }

  claim every n: Integer {
    if @holds(n.value) and not @is_constant() {
      any run in result { run.repeats_at(n.value, @period) }
    }
  }

  runs = List.filled_by(@run_count(), index => @run(index))
  prove every index in 0..runs.size { @fills(runs[index]) } by { run_is_filled(self, index) }
  prove every n: Integer {
    if @holds(n.value) and not @is_constant() {
      runs[run_of(self, n.value)].repeats_at(n.value, @period)
    }
  } by {
    member_is_in_run(self, n.value)
  }

  runs
}

// One item of `runs`.
pub fn Pattern.run(self, index: Int) -> Span {
  require 0 <= index < @run_count()

  at = 2 * index + if @has_minus_one { 1 } else { 0 }
  end: i128 = if at + 1 < @edges.size { @edges[at + 1] } else { i128(@period) + @edges[0] }
  Span { start: @edges[at], end }
}

// The members in 0..period, in order.
pub fn Pattern.members(self) -> List<Int> {
  claim every n in 0..@period {
    if @holds(n) { result.has(n) }
  }

  var members = List<Int>(), from = 0
  while @first_from(from) is some(member) and member < @period {
    invariant from >= 0 and every n in 0..from {
      if @holds(n) { members.has(n) }
    }

    members.push(Int(member))
    from = Int(member) + 1
  }

  members
}

// The number of members in the span.
pub fn Pattern.count(self, span: Span) -> i128 {
  claim result == range_list(span.start, span.end).count(n => @holds(n))

  if span.is_empty() { return 0 }

  proof count_is_difference(self, span.start, span.end)
  enclosed = @enclosed_before(span.end) - @enclosed_before(span.start)
  if @has_minus_one { span.length() - enclosed } else { enclosed }
}

pub fn Pattern.members_per_period(self) -> i128 {
  claim result == @rank(@period)

  proof rank_in_period(self, @period)
  enclosed = @enclosed[@run_count()]
  if @has_minus_one { @period - enclosed } else { enclosed }
}

// The number of members in 0..n, or for a negative n, minus the number in n..0. So the members'
// ranks are consecutive, and any other number has the rank of the next member.
pub fn Pattern.rank_of(self, n: i128) -> i128 {
  claim result == @rank(n)

  enclosed = @enclosed_before(n)
  if @has_minus_one { n - enclosed } else { enclosed }
}

// Every rank has one member, unless the pattern is empty.
pub fn Pattern.member_with_rank(self, rank: i128) -> i128 {
  require not @is_empty()
  claim @holds(result) and @rank(result) == rank

  proof period_has_members(self)
  laps = rank.floor_div(@members_per_period())
  wanted = Int(rank.floor_mod(@members_per_period()))

  // The member's run starts at the last edge whose rank is no greater, or else before 0.
  var low = 0, high = @edges.size
  while low < high {
    invariant low == 0 or @rank(@edges[low - 1]) <= wanted
    invariant high == @edges.size or wanted < @rank(@edges[high])

    middle = (low + high) / 2
    if @rank_of_edge(middle) <= wanted { low = middle + 1 } else { high = middle }
  }

  remainder = if low == 0 { wanted } else { @edges[low - 1] + (wanted - @rank_of_edge(low - 1)) }
  proof ranks_repeat(self, remainder, @period, laps)
  proof repeats_itself(self, laps * @period + remainder, remainder)
  proof rank_is_between_edges(self, low, wanted)
  laps * @period + remainder
}

fn Pattern.rank_of_edge(self, index: Int) -> Int {
  proved require 0 <= index < @edges.size
  claim result == @rank(@edges[index])

  proof rank_in_period(self, @edges[index])
  proof passed_at_edge(@edges, index)
  enclosed = @enclosed[(index + 1) / 2]
  if @has_minus_one { @edges[index] - enclosed } else { enclosed }
}

// How many numbers in 0..n a pair of edges encloses, or for a negative n, minus how many in n..0.
fn Pattern.enclosed_before(self, n: i128) -> i128 {
  claim result == enclosed_total(self, n)

  remainder = Int(n.floor_mod(@period))
  through = @edges_through(remainder)
  in_open_pair = if through % 2 == 1 { remainder - @edges[through - 1] } else { 0 }
  n.floor_div(@period) * @enclosed[@run_count()] + @enclosed[through / 2] + in_open_pair
}

// The first number in the span that's in just one of two patterns. Patterns that differ at all do
// so within a period of each (Fine and Wilf's theorem), so a long span takes no longer. But equal
// patterns would be walked to its end, so rule that out first.
//
// With a distance, each number is compared with the one that's that much further on in the other.
pub fn Pattern.first_difference(self, other: Pattern, span: Span, distance: Int = 0) -> i128? {
  claim every n in span.start..(result else span.end) { @holds(n) == other.holds(n + distance) }
  claim if result is some(n) {
    span.start <= n < span.end and @holds(n) != other.holds(n + distance)
  }

  their_start = span.start + distance
  difference = if @has(span.start) != other.has(their_start) {
    span.start
  } else if @is_constant() or other.is_constant() {
    @edge_after(span.start) else other.edge_after(their_start).map(n => n - distance) else span.end
  } else {
    var ours = @find_edge_after(span.start), theirs = other.find_edge_after(their_start)
    spec var reached = span.start
    while ours.at == theirs.at - distance and ours.at < span.end {
      invariant @is_next_edge(reached, ours) and other.is_next_edge(reached + distance, theirs)
      invariant reached >= span.start
        and every n in span.start..=reached { @holds(n) == other.holds(n + distance) }
      decreases span.end - ours.at

      spec reached = ours.at
      (ours, theirs) = (@step_from(ours), other.step_from(theirs))
    }

    min(ours.at, theirs.at - distance)
  }

  if difference < span.end { difference } else { none }
}

// Numbers that are whole periods apart are both members or both not. For their ranks, use
// `ranks_repeat`.
pub proof fn repeats_itself(pattern: Pattern, a: Int, b: Int) {
  require (a - b) % pattern.period == 0
  claim pattern.holds(a) == pattern.holds(b)

  same_remainder(a, b, pattern.period)
}

// A pattern's period is its shortest, and the others are the multiples of that.
pub proof fn periods_are_multiples(pattern: Pattern, distance: Int) {
  claim pattern.has_period(distance) == (distance % pattern.period == 0)

  (edges, period) = (pattern.edges, pattern.period)
  if distance % period != 0 and recurs(edges, period, distance) {
    // The remainder would be a shorter period.
    recurs_by_remainder(edges, period, distance, period)
  }
}

// There's only one way to store each pattern.
pub proof fn same_members_are_equal(a: Pattern, b: Pattern) {
  require every n: Integer { a.holds(n.value) == b.holds(n.value) }
  claim a == b

  same_members_same_period(a, b)
  same_members_same_period(b, a)
  passed_at_ends(a.edges, a.period)
  same_members_pass_alike(a, b, a.period - 1)
  prove every at in 0..a.edges.size { a.edges[at] == b.edges[at] } by {
    same_members_pass_alike(a, b, a.edges[at])
    same_members_pass_alike(a, b, a.edges[at] - 1)
    edge_is(b.edges, at, a.edges[at])
  }

  prove every at in 0..a.enclosed.size { a.enclosed[at] == b.enclosed[at] }
}

// A member, unless the pattern is empty.
pub spec fn Pattern.some_member(self) -> Int {
  if @has_minus_one { -1 } else { @edges.first() else 0 }
}

pub proof fn has_a_member(pattern: Pattern) {
  claim pattern.is_empty() or pattern.holds(pattern.some_member())
  claim not pattern.is_empty() or every n: Integer { not pattern.holds(n.value) }
}
