import ./samples { all_samples }

// The common members in each run that was found.
fn meetings(runs: [Span], other: Pattern) -> List<List<i128>> {
  runs.map(run => {
    var common = List<i128>()
    for n in Int(run.start)..Int(run.end) {
      if other.has(n) { common.push(n) }
    }

    common
  })
}

// The same, by looking at every number.
fn plain_meetings(pattern: Pattern, other: Pattern, span: Span) -> List<List<i128>> {
  var groups: List<List<i128>> = [[]]
  for n in Int(span.start)..Int(span.end) {
    if not pattern.has(n) {
      groups.push([])
    } else if other.has(n) {
      groups[groups.size - 1].push(n)
    }
  }

  groups.filter(group => not group.is_empty())
}

// The runs that the search finds in the span, or none if there are more than `most`.
fn Search.runs(edit self, span: Span, most: Int) -> List<Span>? {
  var runs = List<Span>(), rest = span
  while @first_run_in(rest) is some(run) {
    if runs.size >= most { return none }
    runs.push(run)
    rest.start = run.end
  }

  runs
}

fn runs_meeting(pattern: Pattern, other: Pattern, span: Span, most: Int) -> List<Span>? {
  var search = Search.new(pattern, other, span)
  search.runs(span, most)
}

// A search that begins by walking, one that begins with each kind of forecast, and one in bands.
fn searches(pattern: Pattern, other: Pattern, span: Span) -> List<Search> {
  walk = Search.new(pattern, other, span)
  if pattern.is_constant() or other.is_constant() { return [walk] }

  [
    walk,
    Search {
      ..walk,
      bands: [Band { runs: pattern, forecast: Forecast.by_jumps(pattern, other, span) }],
    },
    Search {
      ..walk,
      bands: [Band { runs: pattern, forecast: Forecast.by_orbits(pattern, other, span) }],
    },
    Search { ..walk, bands: bands_of(pattern, other, span) },
  ]
}

fn expect_found(pattern: Pattern, other: Pattern, span: Span) {
  expected = plain_meetings(pattern, other, span)
  var all = searches(pattern, other, span)
  for edit search in all {
    found = search.runs(span, expected.size) else panic("there's room for them")
    expect meetings(found, other) == expected
  }
}

test "walks, jumps and orbits all find every meeting of small patterns" {
  patterns = all_samples(5).map(sample => sample.pattern())
  for pattern in patterns {
    for other in patterns {
      for (start, end) in [(0, 0), (1, 3), (-7, 19), (3, 12)] {
        expect_found(pattern, other, Span { start, end })
      }
    }
  }
}

type Medium = Int where 20 <= it <= 60
type Short = Int where 1 <= it <= 9

test "a walk that turns to another method loses nothing" (
  a: Medium,
  b: Medium,
  length: Short,
  start: i8,
) {
  pattern = Pattern.repeating([Span { start: 0, end: length }], a)
  other = Pattern.repeating([Span { start: 7, end: 9 }], b)
  expect_found(pattern, other, Span { start, end: 4000 })
}

test "a search that passes over gaps finds each stretch's meetings" (
  a: Medium,
  b: Medium,
  length: Short,
  parts: List<(u8, u8)>,
) {
  pattern = Pattern.repeating([Span { start: 0, end: length }, Span { start: 12, end: 14 }], a)
  other = Pattern.repeating([Span { start: 7, end: 9 }, Span { start: 15, end: 16 }], b)
  whole = Span { start: -300, end: -300 + parts.sum(((gap, size)) => Int(gap) + size) }
  var all = searches(pattern, other, whole)
  for edit search in all {
    var end = whole.start
    for (gap, size) in parts {
      span = Span { start: end + gap, end: end + gap + size }
      found = search.runs(span, size) else panic("there's room for them")
      expect meetings(found, other) == plain_meetings(pattern, other, span)
      end = span.end
    }
  }
}

test "a meeting that's a billion periods away is found at once" {
  (a, b) = (1_000_000_007, 1_000_000_008)
  pattern = Pattern.repeating([Span { start: 0, end: 1 }], a)
  other = Pattern.repeating([Span { start: 1, end: 2 }], b)
  meeting = a * a
  expect runs_meeting(pattern, other, Span { start: 0, end: meeting }, 9) == []
  expect runs_meeting(pattern, other, Span { start: 0, end: meeting + 1 }, 9)
    == [Span { start: meeting, end: meeting + 1 }]
}

// Every other number in half of the period.
fn comb(first: Int, period: Int) -> Pattern {
  teeth = List.filled_by(period / 4, at => Span { start: first + 2 * at, end: first + 2 * at + 1 })
  Pattern.repeating(teeth, period)
}

// The teeth interleave, and drift by 2 in each period, so they first touch after 10,000 periods.
test "patterns with many runs that keep missing each other aren't walked" {
  (evens, odds) = (comb(0, 40_001), comb(1, 40_003))
  expect runs_meeting(evens, odds, Span { start: 0, end: 10_000 * 40_001 }, 0) == []
  expect runs_meeting(evens, odds, Span { start: 0, end: 10_003 * 40_001 }, 0) is none
}
