// Numbers a set's members in order. A position is the difference between two of these ranks.

part of repeating

// Where the ranks are counted from, as a set's totals are.
fn Layout.anchor(self) -> i128 { @pieces.first()?.start else 0 }

// The number of members from the anchor up to n, or minus the number from n up to the anchor.
fn RepeatingSet.rank_of(self, n: i128) -> i128 {
  started = @layout.pieces_through(n)
  @layout.pattern_after(started).rank_of(n) + @rank_offset(started)
}

// How far the set's ranks are ahead of its pattern's, once this many pieces have started.
fn RepeatingSet.rank_offset(self, started: Int) -> i128 {
  pattern = @layout.pattern_after(started)
  if started == 0 { return -pattern.rank_of(@layout.anchor()) }
  @totals[started - 1] - pattern.rank_of(@layout.pieces[started - 1].start)
}

// It's none if the members run out before this rank.
fn RepeatingSet.member_with_rank(self, rank: i128) -> i128? {
  started = @totals.partition_point(total => total <= rank)
  pattern = @layout.pattern_after(started)
  if pattern.is_empty() { return none }
  pattern.member_with_rank(rank - @rank_offset(started))
}
