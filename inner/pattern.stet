// A set of integers that repeats forever in both directions.
//
// A pattern is stored as its edges, which are the numbers n where just one of n - 1 and n is a
// member. So its size goes by its runs of consecutive members, and not by its period, and its
// complement is as small as it is. It's always reduced to its shortest period, so two patterns
// have the same members exactly when they're ==.

import ./span { Span }

pub type Period = Int where it >= 1

pub type Pattern {
  pub readonly period: Period,
  has_minus_one: Bool,
  // The edges in 0..period, in order. There's an even number of them.
  edges: List<Int>,
  // The edges pair up around the numbers whose membership differs from that of -1. Item k is how
  // many numbers the first k pairs enclose, which lets a count skip the runs.
  enclosed: List<Int>,
}

Pattern is Equal

fn Pattern.of_edges(period: Period, has_minus_one: Bool, take edges: List<Int>) -> Pattern {
  var enclosed: List<Int> = [0]
  for pair in 0..edges.size / 2 {
    enclosed.push(enclosed[pair] + (edges[2 * pair + 1] - edges[2 * pair]))
  }

  Pattern { period, has_minus_one, edges, enclosed }
}

// Every integer, or none.
pub fn Pattern.constant(is_full: Bool) -> Pattern { Pattern.of_edges(1, is_full, []) }

// The members of the spans, repeated at every multiple of the period. The spans may lie anywhere,
// be empty or overlap.
pub fn Pattern.repeating(spans: [Span], period: Period) -> Pattern {
  var edges = List<Int>()
  for (start, end) in fold_into_period(spans, period) {
    if edges.last() is some(reached) and start <= reached {
      edges[edges.size - 1] = max(reached, end)
    } else {
      edges.extend([start, end])
    }
  }

  // A run that reaches the end of the period either ends at 0 or joins the one that starts there.
  has_minus_one = edges.last() == period
  if has_minus_one {
    _ = edges.pop()
    if edges[0] == 0 { _ = edges.remove(0) } else { edges.insert(0, 0) }
  }

  shortest = shortest_period(edges, period)
  edges.retain(edge => edge < shortest)
  Pattern.of_edges(shortest, has_minus_one, edges)
}

// Moves the spans into 0..period, splits those that cross its end, and sorts them.
fn fold_into_period(spans: [Span], period: Period) -> List<(Int, Int)> {
  var folded = List<(Int, Int)>()
  for span in spans {
    if span.is_empty() { continue }
    if span.length() >= period { return [(0, period)] }

    start = Int(span.start.floor_mod(period))
    length = Int(span.length())
    if length <= period - start {
      folded.push((start, start + length))
    } else {
      folded.extend([(start, period), (0, length - (period - start))])
    }
  }

  folded.sort_by_int(((start, _)) => start)
  folded
}

// A shorter period cuts both the period and the runs into equal parts, so only the factors of the
// number of runs have to be tried, however long the period is.
fn shortest_period(edges: [Int], period: Period) -> Period {
  if edges.is_empty() { return 1 }

  var shortest = period, runs = edges.size / 2, parts = 2
  while parts <= runs {
    divides_both = runs % parts == 0 and shortest % parts == 0
    if divides_both and repeats(edges[..2 * runs], 2 * runs / parts, shortest / parts) {
      shortest /= parts
      runs /= parts
    } else {
      parts += 1
    }
  }

  shortest
}

// Whether each edge is the given distance from the one that's `stride` places before it.
fn repeats(edges: [Int], stride: Int, distance: Int) -> Bool {
  every at in stride..edges.size { edges[at] - edges[at - stride] == distance }
}

pub fn Pattern.has(self, n: i128) -> Bool {
  @has_minus_one != (@edges_through(Int(n.floor_mod(@period))) % 2 == 1)
}

// The number of edges in 0..=remainder.
fn Pattern.edges_through(self, remainder: Int) -> Int {
  @edges.partition_point(edge => edge <= remainder)
}

pub fn Pattern.complement(self) -> Pattern { Pattern { ..self, has_minus_one: not @has_minus_one } }

pub fn Pattern.shifted(self, distance: Int) -> Pattern {
  offset = distance.floor_mod(@period)

  // The edges from this one on move past the end of the period, and so come first.
  wrapped = @edges_through(@period - offset - 1)
  edges = @edges[wrapped..].map(edge => edge - (@period - offset))
    + @edges[..wrapped].map(edge => edge + offset)
  Pattern.of_edges(@period, @has_minus_one != (wrapped % 2 == 1), edges)
}

pub fn Pattern.is_constant(self) -> Bool { @edges.is_empty() }

pub fn Pattern.is_empty(self) -> Bool { @is_constant() and not @has_minus_one }

// The number of runs in each period, which is 0 for a constant pattern.
pub fn Pattern.run_count(self) -> Int { @edges.size / 2 }

// The least edge that's greater than n. Only a constant pattern has none.
pub fn Pattern.edge_after(self, n: i128) -> i128? {
  first = try @edges.first()
  remainder = Int(n.floor_mod(@period))
  base = n - remainder
  if @edges.get(@edges_through(remainder)) is some(edge) {
    base + edge
  } else {
    base + @period + first
  }
}

// The least member that's at least n.
pub fn Pattern.first_from(self, n: i128) -> i128? {
  if @has(n) { n } else { @edge_after(n) }
}

// The first run of members in the span, cut to fit it.
pub fn Pattern.first_run_in(self, span: Span) -> Span? {
  start = try @first_from(span.start)
  if start >= span.end { return none }
  Span { start, end: min(@edge_after(start) else span.end, span.end) }
}

// The runs that start in 0..period, in order. The last may end beyond the period. A constant
// pattern has none, even if it's full.
pub fn Pattern.runs(self) -> List<Span> {
  first_start = if @has_minus_one { 1 } else { 0 }
  List.filled_by(@run_count(), run => {
    at = first_start + 2 * run
    end: i128 = if at + 1 < @edges.size { @edges[at + 1] } else { i128(@period) + @edges[0] }
    Span { start: @edges[at], end }
  })
}

// The number of members in the span.
pub fn Pattern.count(self, span: Span) -> i128 {
  if span.is_empty() { return 0 }

  enclosed = @enclosed_before(span.end) - @enclosed_before(span.start)
  if @has_minus_one { span.length() - enclosed } else { enclosed }
}

pub fn Pattern.members_per_period(self) -> i128 { @count(Span { start: 0, end: @period }) }

// How many numbers in 0..n a pair of edges encloses, or for a negative n, minus how many in n..0.
fn Pattern.enclosed_before(self, n: i128) -> i128 {
  remainder = Int(n.floor_mod(@period))
  passed = @edges_through(remainder)
  in_open_pair = if passed % 2 == 1 { remainder - @edges[passed - 1] } else { 0 }
  n.floor_div(@period) * @enclosed[@run_count()] + @enclosed[passed / 2] + in_open_pair
}

// Whether two patterns have the same members in the span. Patterns that differ at all do so within
// about a period's edges of each (Fine and Wilf's theorem), so a long span takes no longer.
pub fn Pattern.agrees_with(self, other: Pattern, span: Span) -> Bool {
  if span.is_empty() { return true }
  if @has(span.start) != other.has(span.start) { return false }

  var at = span.start
  for _ in 0..@edges.size + other.edges.size + 1 {
    next = min(@edge_after(at) else span.end, span.end)
    if next != min(other.edge_after(at) else span.end, span.end) { return false }
    if next == span.end { return true }
    at = next
  }

  true
}
