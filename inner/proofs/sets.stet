// Definitions and lemmas for the proofs about sets.

part of repeating

spec fn are_in_order(pieces: [Piece]) -> Bool {
  every j in 0..pieces.size {
    every i in 0..j { pieces[i].start <= pieces[j].start }
  }
}

// The pattern of the last piece that starts at or before n.
spec fn pattern_at(lowest: Int, pieces: [Piece], n: Int) -> Int {
  claim result == lowest or any piece in pieces { piece.pattern == result }

  last = pieces.last() else return lowest
  if last.start <= n { last.pattern } else { pattern_at(lowest, pieces[..pieces.size - 1], n) }
}

// Whether just this many pieces start at or before n.
spec fn is_in_piece(pieces: [Piece], started: Int, n: Int) -> Bool {
  0 <= started <= pieces.size
    and (started == 0 or pieces[started - 1].start <= n)
    and (started == pieces.size or n < pieces[started].start)
}

spec fn started_by(pieces: [Piece], n: Int) -> Int {
  claim is_in_piece(pieces, result, n)

  last = pieces.last() else return 0
  if last.start <= n { pieces.size } else { started_by(pieces[..pieces.size - 1], n) }
}

proof fn follows_piece(set: Layout, started: Int, n: Int) {
  require is_in_piece(set.pieces, started, n)
  claim pattern_at(set.lowest, set.pieces, n) == set.index_after(started)
  claim set.holds(n) == set.patterns[set.index_after(started)].holds(n)
}

proof fn follows_throughout(set: Layout, started: Int) {
  require 0 <= started <= set.pieces.size
  claim every n: Integer {
    if is_in_piece(set.pieces, started, n.value) {
      pattern_at(set.lowest, set.pieces, n.value) == set.index_after(started)
        and set.holds(n.value) == set.patterns[set.index_after(started)].holds(n.value)
    }
  }
}

proof fn pieces_move(lowest: Int, pieces: [Piece], moved: [Piece], distance: Int, n: Int) {
  require moved.size == pieces.size
  require every i in 0..pieces.size {
    moved[i].start == pieces[i].start + distance and moved[i].pattern == pieces[i].pattern
  }

  claim pattern_at(lowest, moved, n) == pattern_at(lowest, pieces, n - distance)

  if pieces.size > 0 {
    pieces_move(lowest, pieces[..pieces.size - 1], moved[..pieces.size - 1], distance, n)
  }
}

// Whether the set has the members of this one of its patterns, throughout the span.
spec fn Layout.follows(self, index: Int, span: Span) -> Bool {
  0 <= index < @patterns.size and every n in span.start..span.end {
    pattern_at(@lowest, @pieces, n) == index and @holds(n) == @patterns[index].holds(n)
  }
}

spec fn both_hold(left: Layout, right: Layout, pair: Pair, n: Int) -> Bool {
  pair.0 < left.patterns.size
    and pair.1 < right.patterns.size
    and left.patterns[pair.0].holds(n)
    and right.patterns[pair.1].holds(n)
}

spec fn is_search_for(search: Search?, left: Layout, right: Layout, pair: Pair) -> Bool {
  pair.0 < left.patterns.size
    and pair.1 < right.patterns.size
    and if search is some(each) {
      each.pattern == left.patterns[pair.0] and each.other == right.patterns[pair.1]
    } else {
      every n: Integer { not both_hold(left, right, pair, n.value) }
    }
}

spec fn are_cuts_of(cuts: [i128], set: Layout) -> Bool {
  (every piece in set.pieces { cuts.has(piece.start) }) and every j in 0..cuts.size {
    every i in 0..j { cuts[i] < cuts[j] }
  }
}

proof fn follows_between_cuts(set: Layout, cuts: [i128], at: Int) {
  require are_cuts_of(cuts, set), 0 <= at < cuts.size - 1
  claim set.follows(pattern_at(set.lowest, set.pieces, cuts[at]), Span {
    start: cuts[at],
    end: cuts[at + 1],
  })

  started = started_by(set.pieces, cuts[at])
  follows_throughout(set, started)
}

proof fn follows_beyond_cuts(set: Layout, cuts: [i128]) {
  require are_cuts_of(cuts, set)
  claim every n: Integer {
    if cuts.is_empty() or n.value < cuts[0] { set.holds(n.value) == set.below().holds(n.value) }
  }

  claim every n: Integer {
    if cuts.is_empty() or n.value >= cuts[cuts.size - 1] {
      set.holds(n.value) == set.above().holds(n.value)
    }
  }

  claim if cuts.is_empty() { set.pieces.is_empty() }

  follows_throughout(set, 0)
}

// A draft only gains patterns, so their indexes stay good.
spec fn Layout.grew_from(self, earlier: Layout) -> Bool {
  @lowest == earlier.lowest and earlier.patterns.is_prefix_of(@patterns)
}

// The patterns are the draft's.
spec fn SourcePattern.is_for(self, pattern: Pattern, patterns: [Pattern]) -> Bool {
  @pattern == pattern
    and if @index_in_draft is some(index) {
      index < patterns.size and patterns[index] == pattern
    } else {
      true
    }
}

spec fn Layout.members_between(self, start: Int, end: Int) -> Int {
  range_list(start, end).count(n => @holds(n))
}

spec fn are_totals_of(totals: [i128], set: Layout) -> Bool {
  totals.size <= set.pieces.size and every at in 0..totals.size {
    totals[at] == set.members_between(set.pieces[0].start, set.pieces[at].start)
  }
}

proof fn counts_add_up(set: Layout, start: Int, middle: Int, end: Int) {
  require start <= middle <= end
  claim set.members_between(start, end)
    == set.members_between(start, middle) + set.members_between(middle, end)
}

proof fn count_follows_piece(set: Layout, started: Int, start: Int, end: Int) {
  require start <= end, 0 <= started <= set.pieces.size
  require started == 0 or set.pieces[started - 1].start <= start
  require started == set.pieces.size or end <= set.pieces[started].start
  claim set.members_between(start, end)
    == range_list(start, end).count(n => set.patterns[set.index_after(started)].holds(n))
  decreases end - start

  if start < end {
    count_follows_piece(set, started, start, end - 1)
    follows_piece(set, started, end - 1)
  }
}
