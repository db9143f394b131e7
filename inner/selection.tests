import random
import ./samples { Sample, all_samples }

// Walks from 0, and counts the members on the way.
fn plain_picks(members: Sample, positions: Sample, offset: Int, end: Int) -> List<Bool> {
  var picks = List<Bool>(), position = offset
  for n in 0..end {
    picks.push(members.has(n) and positions.has(position))
    if members.has(n) { position += 1 }
  }

  picks
}

test "every pair of small patterns picks the right members" {
  for members in all_samples(5) {
    for positions in all_samples(4) {
      (a, b, period) = (members.pattern(), positions.pattern(), members.period * positions.period)
      for offset in -1..=2 {
        picked = Selection { members: a, positions: b, offset }.pattern(period)
        expect List.filled_by(2 * period, n => picked.has(n))
          == plain_picks(members, positions, offset, 2 * period)
      }
    }
  }
}

test "wide runs and long gaps aren't walked" {
  wide = 1_000_000_000_000_000
  members = Pattern.repeating([Span { start: 0, end: 3 * wide }], 10 * wide)
  positions = Pattern.repeating([Span { start: 2 * wide, end: 4 * wide }], 6 * wide)
  runs = [Span { start: 2 * wide, end: 3 * wide }, Span { start: 10 * wide, end: 11 * wide }]
  expect Selection { members, positions, offset: 0 }.pattern(20 * wide).runs() == runs
}

test "patches have just the picks, and cost no more than the picks' runs" (seed: u64) {
  var rng = random.new(seed)
  for _ in 0..20 {
    (members, positions) = (some_runs(edit rng), some_runs(edit rng))
    selection = Selection { members, positions, offset: rng.below(100) }
    span = Span { start: -rng.below(200), end: rng.below(200) }
    (patches, cost) = selection.patches(span, limit: 1 + rng.below(80), most: 400)

    var runs = 0, was_picked = false
    for n in Int(span.start)..Int(span.end) {
      is_picked = members.has(n) and positions.has(selection.position_of(n))
      expect is_picked == patches.any(patch => {
        patch.span.start <= n < patch.span.end and match patch.filling {
          :solid => true
          :members => members.has(n)
          :positions(distance) => positions.has(n - distance)
        }
      })

      if is_picked and not was_picked { runs += 1 }
      was_picked = is_picked
    }

    expect cost <= runs
  }
}

fn some_runs(edit rng: random.Rng) -> Pattern {
  period = 1 + rng.below(if rng.below(2) == 0 { 7 } else { 120 })
  spans = List.filled_by(1 + rng.below(3), _ => {
    start = rng.below(period)
    Span { start, end: start + 1 + rng.below(period / 2 + 1) }
  })

  Pattern.repeating(spans, period)
}
