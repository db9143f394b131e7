// Numbers a whole set's members in order. A position is the difference between two of these ranks.

part of repeating

// Where the ranks are counted from, as a set's totals are.
fn Layout.anchor(self) -> i128 { @pieces.first()?.start else 0 }

// The number of members from the anchor up to n, or minus the number from n up to the anchor.
fn RepeatingSet.rank_of(self, n: i128) -> i128 {
  claim result == @layout.rank(n)

  started = @layout.pieces_through(n)
  @layout.pattern_after(started).rank_of(n) + @rank_offset(started)
}

// How far the set's ranks are ahead of its pattern's, once this many pieces have started.
fn RepeatingSet.rank_offset(self, started: Int) -> i128 {
  proved require 0 <= started <= @layout.pieces.size
  claim every n: Integer {
    if is_by_piece(@layout.pieces, started, n.value) {
      @layout.rank(n.value) == @layout.pattern_after(started).rank(n.value) + result
    }
  }

  pattern = @layout.pattern_after(started)
  spec known = if started == 0 { @layout.anchor() } else { @layout.pieces[started - 1].start }
  prove every n: Integer {
    if is_by_piece(@layout.pieces, started, n.value) {
      @layout.rank(n.value) - @layout.rank(known) == pattern.rank(n.value) - pattern.rank(known)
    }
  } by {
    rank_follows_piece(@layout, started, known, n.value)
  }

  if started == 0 { return -pattern.rank_of(@layout.anchor()) }
  @totals[started - 1] - pattern.rank_of(@layout.pieces[started - 1].start)
}

// It's none if the members run out before this rank.
fn RepeatingSet.member_with_rank(self, rank: i128) -> i128? {
  claim if result is some(member) { @holds(member) and @layout.rank(member) == rank }
  claim if result is none {
    every n: Integer { not (@holds(n.value) and @layout.rank(n.value) == rank) }
  }

  proof totals_are_ranks(self)
  started = @totals.partition_point(total => total <= rank)
  pattern = @layout.pattern_after(started)
  prove started == @totals.size or rank < @layout.rank(@layout.pieces[started].start)
  prove every n: Integer {
    if @holds(n.value) and @layout.rank(n.value) == rank { pattern.holds(n.value) }
  } by {
    if started > 0 {
      set_ranks_are_ordered(@layout, @layout.pieces[started - 1].start, n.value)
    }

    follows_piece(@layout, started, n.value)
  }

  if pattern.is_empty() { return none }

  member = pattern.member_with_rank(rank - @rank_offset(started))
  prove is_in_piece(@layout.pieces, started, member) by {
    if started > 0 {
      ranks_are_ordered(pattern, @layout.pieces[started - 1].start, member)
    }
  }

  member
}
