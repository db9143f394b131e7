// Says which pattern a set follows where. The operations work on these.

part of repeating

// The integers are cut into pieces, and each piece follows one pattern until the next one starts.
// An end is a cut, and an exception is a piece of length 1.
type Layout {
  // Pieces refer to these by index, so that many can share one.
  patterns: List<Pattern>,
  // The pattern that holds below the first piece.
  lowest: Size,
  // These are in order of their starts.
  pieces: List<Piece>,
}
  claim @lowest < @patterns.size and every piece in @pieces { piece.pattern < @patterns.size }
  claim are_in_order(@pieces)

spec fn Layout.holds(self, n: Int) -> Bool {
  @patterns.get(pattern_at(@lowest, @pieces, n)) is some(pattern) and pattern.holds(n)
}

data Piece { start: i128, pattern: Size }

// The index of the pattern that holds at n.
fn Layout.index_at(self, n: i128) -> Size {
  claim result == pattern_at(@lowest, @pieces, n)

  @index_after(@pieces_through(n))
}

// The number of pieces that start at or before n.
fn Layout.pieces_through(self, n: i128) -> Int {
  claim is_in_piece(@pieces, result, n)

  @pieces.partition_point(piece => piece.start <= n)
}

// The index of the pattern that holds once this many pieces have started.
fn Layout.index_after(self, started: Int) -> Size {
  if started == 0 { @lowest } else { @pieces[started - 1].pattern }
}

fn Layout.pattern_after(self, started: Int) -> read Pattern { @patterns[@index_after(started)] }

// The patterns that hold forever, below and above every cut.
fn Layout.below(self) -> read Pattern { @pattern_after(0) }

fn Layout.above(self) -> read Pattern { @pattern_after(@pieces.size) }

fn Layout.run_count(self) -> Int { @patterns.sum(pattern => pattern.run_count()) }

fn Layout.first_from(self, n: i128) -> i128? {
  claim if result is some(member) { member >= n and @holds(member) }
  claim every m: Integer {
    if m.value >= n and @holds(m.value) { result is some(member) and member <= m.value }
  }

  var from = n
  for at in @pieces_through(n)..@pieces.size {
    invariant from >= n
      and (at == 0 or @pieces[at - 1].start <= from)
      and (at == @pieces.size or from <= @pieces[at].start)
    invariant every m in n..from { not @holds(m) }

    proof follows_throughout(self, at)
    end = @pieces[at].start
    if @pattern_after(at).first_from(from) is some(member) and member < end { return member }
    from = end
  }

  @above().first_from(from)
}

// The number of members from start up to end, which are both in the same piece or at its edges.
fn Layout.count_in_piece(self, started: Int, start: i128, end: i128) -> i128 {
  proved require start <= end and 0 <= started <= @pieces.size
  proved require started == 0 or @pieces[started - 1].start <= start
  proved require started == @pieces.size or end <= @pieces[started].start
  claim result == @members_between(start, end)

  proof count_follows_piece(self, started, start, end)
  @pattern_after(started).count(Span { start, end })
}

// For each piece, the number of members from the first piece's start up to its own.
fn Layout.totals(self) -> List<i128> {
  claim result.size == @pieces.size and are_totals_of(result, self)

  var totals = List<i128>(), total: i128 = 0
  for at, piece in @pieces {
    invariant total == if at == 0 { 0 } else { totals[at - 1] }

    if at > 0 {
      total += @count_in_piece(at, @pieces[at - 1].start, piece.start)
    }

    totals.push(total)
  }

  totals
}

fn Layout.complement(self) -> Layout {
  claim every n: Integer { result.holds(n.value) != @holds(n.value) }
  claim result.below().period == @below().period and result.above().period == @above().period

  Layout { ..copy self, patterns: @patterns.map(pattern => pattern.complement()) }
}

fn Layout.shifted(self, distance: Int) -> Layout {
  claim every n: Integer { result.holds(n.value) == @holds(n.value - distance) }

  pieces = @pieces.map(piece => Piece { ..piece, start: piece.start + distance })
  prove every n: Integer {
    pattern_at(@lowest, pieces, n.value) == pattern_at(@lowest, @pieces, n.value - distance)
  } by {
    pieces_move(@lowest, @pieces, pieces, distance, n.value)
  }

  Layout { patterns: @patterns.map(pattern => pattern.shifted(distance)), lowest: @lowest, pieces }
}

fn Layout.of(members: [Int]) -> Layout {
  claim every n: Integer {
    result.holds(n.value) == any member in members { member == n.value }
  }

  var draft = Draft.new(Pattern.constant(false))
  var in_order = members.sorted()
  in_order.dedup()
  prove every n: Integer {
    (any member in in_order { member == n.value }) == any member in members { member == n.value }
  }

  for at, member in in_order {
    invariant every n: Integer {
      draft.set.holds(n.value) == any done in in_order[..at] { done == n.value }
    }

    draft.switch_at(member, all_members)
    draft.switch_at(i128(member) + 1, no_members)
  }

  draft.finish()
}

fn Layout.without(self, numbers: [Int]) -> Layout {
  claim every n: Integer {
    result.holds(n.value) == (@holds(n.value) and every number in numbers { number != n.value })
  }

  intersect(self, Layout.of(numbers).complement(), limit: Int.max_value()) catch _ {
    panic("an exception can't lengthen a period")
  }
}
