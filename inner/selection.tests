import ./samples { Sample, all_samples }

// Walks from 0, and counts the members on the way.
fn plain_picks(members: Sample, positions: Sample, offset: Int, end: Int) -> List<Bool> {
  var picks = List<Bool>(), position = offset
  for n in 0..end {
    picks.push(members.has(n) and positions.has(position))
    if members.has(n) { position += 1 }
  }

  picks
}

test "every pair of small patterns picks the right members" {
  for members in all_samples(5) {
    for positions in all_samples(4) {
      (a, b, period) = (members.pattern(), positions.pattern(), members.period * positions.period)
      for offset in -1..=2 {
        picked = Selection { members: a, positions: b, offset }.pattern(period)
        expect List.filled_by(2 * period, n => picked.has(n))
          == plain_picks(members, positions, offset, 2 * period)
      }
    }
  }
}

test "wide runs and long gaps aren't walked" {
  wide = 1_000_000_000_000_000
  members = Pattern.repeating([Span { start: 0, end: 3 * wide }], 10 * wide)
  positions = Pattern.repeating([Span { start: 2 * wide, end: 4 * wide }], 6 * wide)
  runs = [Span { start: 2 * wide, end: 3 * wide }, Span { start: 10 * wide, end: 11 * wide }]
  expect Selection { members, positions, offset: 0 }.pattern(20 * wide).runs() == runs
}
