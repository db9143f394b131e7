fn with_runs(runs: [(Int, Int)], period: Period) -> Pattern {
  Pattern.repeating(runs.map(((start, end)) => Span { start, end }), period)
}

test "a cluster only spans gaps that are too short for any of the pattern's runs" {
  pattern = with_runs([(0, 3), (10, 20)], 41)
  other = with_runs([(0, 1), (3, 4), (5, 6), (9, 10)], 50)
  expect clusters_for(pattern, other) == [Span { start: 0, end: 6 }, Span { start: 9, end: 10 }]
}
