// Definitions and lemmas for the proofs about a set's ranks and positions.

part of repeating

spec fn Layout.rank(self, n: Int) -> Int {
  opaque

  anchor = @anchor()
  if n >= anchor { @members_between(anchor, n) } else { -@members_between(n, anchor) }
}

proof fn ranks_count_members(set: Layout, start: Int, end: Int) {
  claim if start <= end {
    set.rank(end) - set.rank(start) == set.members_between(start, end)
  }
}

proof fn set_rank_steps(set: Layout, n: Int) {
  claim set.rank(n + 1) == set.rank(n) + Int(set.holds(n))
}

proof fn set_rank_grows(set: Layout, start: Int, end: Int) {
  claim if start <= end { set.rank(start) <= set.rank(end) }
  claim if start < end and set.holds(start) { set.rank(start) < set.rank(end) }
  decreases end - start

  if start < end {
    set_rank_grows(set, start, end - 1)
    set_rank_steps(set, end - 1)
  }
}

proof fn set_ranks_are_ordered(set: Layout, n: Int, member: Int) {
  claim if set.holds(member) { (n <= member) == (set.rank(n) <= set.rank(member)) }

  set_rank_grows(set, n, member)
  set_rank_grows(set, member, n)
}

// Whether n is in the piece, or is where it ends.
spec fn is_by_piece(pieces: [Piece], started: Int, n: Int) -> Bool {
  0 <= started <= pieces.size
    and (started == 0 or pieces[started - 1].start <= n)
    and (started == pieces.size or n <= pieces[started].start)
}

proof fn rank_follows_piece(set: Layout, started: Int, start: Int, end: Int) {
  require is_by_piece(set.pieces, started, start), is_by_piece(set.pieces, started, end)

  spec pattern = set.patterns[set.index_after(started)]

  claim if start <= end {
    set.rank(end) - set.rank(start) == pattern.rank(end) - pattern.rank(start)
  }

  decreases end - start

  if start < end {
    rank_follows_piece(set, started, start, end - 1)
    follows_piece(set, started, end - 1)
    set_rank_steps(set, end - 1)
    rank_steps(pattern, end - 1)
  }
}

proof fn totals_are_ranks(set: RepeatingSet) {
  claim set.layout.rank(set.layout.anchor()) == 0
  claim every at in 0..set.totals.size {
    set.totals[at] == set.layout.rank(set.layout.pieces[at].start)
  }

  claim every j in 0..set.totals.size {
    every i in 0..j { set.totals[i] <= set.totals[j] }
  }
}

proof fn positions_are_ranks(set: RepeatingSet, origin: Int, n: Int) {
  about set.position(origin, n)
  claim set.position(origin, n) == set.layout.rank(n) - set.layout.rank(origin)

  ranks_count_members(set.layout, origin, n)
  ranks_count_members(set.layout, n, origin)
}

// Every rank between those of two numbers has a member.
proof fn ranks_have_members(set: Layout, start: Int, end: Int, rank: Int) {
  require start <= end, set.rank(start) <= rank < set.rank(end)
  claim any n: Integer { set.holds(n.value) and set.rank(n.value) == rank }
  decreases end - start

  if rank < set.rank(end - 1) { ranks_have_members(set, start, end - 1, rank) }
}

proof fn previous_is_at_minus_one(set: RepeatingSet, n: Int) {
  claim every member: Integer {
    if set.holds(member.value) and set.position(n, member.value) == -1 {
      member.value < n and every m in member.value + 1..n { not set.holds(m) }
    }
  } by {
    prove every m in member.value + 1..n { not set.holds(m) } by {
      set_rank_grows(set.layout, member.value, m)
      set_rank_grows(set.layout, m, n)
    }
  }

  claim every m: Integer {
    if m.value < n and set.holds(m.value) {
      any member: Integer {
        set.holds(member.value) and set.position(n, member.value) == -1
      }
    }
  } by {
    set_rank_grows(set.layout, m.value, n)
    ranks_have_members(set.layout, m.value, n, set.layout.rank(n) - 1)
  }
}
