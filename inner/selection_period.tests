import random
import ./samples { Sample, all_samples }

fn expect_shortest(members: Pattern, positions: Pattern) {
  if members.is_empty() or positions.is_empty() { return }

  (all_members, all_positions) = ([members], [positions])
  var periods = PickedPeriods.new(all_members, all_positions)
  for offset in -1..positions.period {
    built = Selection { members, positions, offset }.pattern(members.period * positions.period)
    expect periods.at(0, 0, offset) == built.period
  }
}

test "every pair of small patterns gets its shortest period" {
  set_time_limit(120s)
  all_positions = all_samples(4).map(sample => sample.pattern())
  for sample in all_samples(10) {
    members = sample.pattern()
    for positions in all_positions { expect_shortest(members, positions) }
  }
}

// Random patterns seldom have picks that repeat early. So this starts from picks that do, and puts
// in the members that the positions skip, wherever there's room.
test "picks that repeat sooner than their members get their shortest period" (seed: u64) {
  var rng = random.new(seed)
  for _ in 0..20 {
    positions = Sample { period: 2 + rng.below(7), mask: 2 * rng.below(128) + 1 }.pattern()
    gaps = List.filled_by(1 + rng.below(4), _ => 1 + rng.below(9))
    picks = gaps.size * Int(positions.members_per_period()) * (1 + rng.below(7))
    var spans = List<Span>(), n: i128 = 0
    for pick in 0..picks {
      skipped = positions.member_with_rank(pick + 1) - positions.member_with_rank(pick) - 1
      gap = max(gaps[pick % gaps.size], Int(skipped) + 1)
      start = n + 1 + rng.below(gap - Int(skipped))
      spans.extend([Span { start: n, end: n + 1 }, Span { start, end: start + skipped }])
      n += gap
    }

    members = Pattern.repeating(spans, Int(n))
    expect_shortest(members, positions)

    // This asks for the same remainders, but skips one of the picks now and then.
    longer = positions.period * (2 + rng.below(3))
    thinned = positions.members().flat_map(member => {
      List.filled_by(longer / positions.period, lap => member + lap * positions.period)
    })

    expect_shortest(members, Pattern.repeating(thinned[1..].map(single), longer))
  }
}

fn period_at(members: Pattern, positions: Pattern, offset: Int) -> i128 {
  (all_members, all_positions) = ([members], [positions])
  var periods = PickedPeriods.new(all_members, all_positions)
  periods.at(0, 0, offset)
}

fn single(n: Int) -> Span { Span { start: n, end: n + 1 } }

test "runs that are too wide to walk can differ by a member that's never picked" {
  wide = 1_000_000_000_000_000_000
  evens = Sample { period: 2, mask: 1 }.pattern()
  first = Span { start: 0, end: wide }
  second = Span { start: 2 * wide, end: 3 * wide - 1 }
  members = Pattern.repeating([first, second, single(3 * wide + 77)], 4 * wide)

  expect period_at(members, evens, 0) == 2 * wide and period_at(members, evens, 1) == 4 * wide
}

// Only the primes up to a bound are tried, and either pattern's runs can call for a large one.
test "picks can repeat many times sooner than their members" {
  parts = each(2, 101, 1009)
  thirds = List.filled_by(parts, at => single(3 * at))

  // The members have one gap, which the positions make up for.
  members = Pattern.repeating([Span { start: 0, end: 3 * parts - 1 }], 3 * parts)
  expect period_at(members, Pattern.repeating(thirds, 3 * parts - 1), 0) == 3

  // The members have a gap after each pick, and one of the gaps is out of place.
  pairs = thirds + [single(2)] + List.filled_by(parts - 1, at => single(3 * at + 4))
  (uneven, evens) = (Pattern.repeating(pairs, 3 * parts), Pattern.repeating([single(0)], 2))
  expect period_at(uneven, evens, 0) == 3 and period_at(uneven, evens, 1) == 3 * parts
}
