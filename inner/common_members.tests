import ./samples { all_samples }

test "every pair of small patterns gets the ranks of its common members" {
  samples = all_samples(5)
  for members in samples.filter(sample => sample.mask != 0) {
    for other in samples {
      period = members.period * other.period
      ranks = ranks_in(members.pattern(), other.pattern(), period)
      in_order = List.filled_by(2 * period, n => n).filter(n => members.has(n))
      for rank, n in in_order { expect ranks.has(rank) == other.has(n) }
    }
  }
}
