// Definitions and lemmas for the proofs that a small pick is never refused for its period, and that
// one is refused as too far exactly when it is.

part of repeating

spec fn Pick.count(self, start: Int, end: Int) -> Int {
  opaque

  range_list(start, end).count(n => @holds(n))
}

spec fn Pick.is_finite(self) -> Bool {
  opaque

  any bound: Integer {
    every n: Integer { not (is_beyond(n.value, bound.value) and @holds(n.value)) }
  }
}

spec fn Pick.is_large(self, limit: Int) -> Bool {
  not @is_finite() or any span: Span { @count(span.start, span.end) > min(limit, 1_000_000) }
}

proof fn stretch_adds_picks(pick: Pick, selection: Selection, first: Int, start: Int, end: Int) {
  require first <= start <= end, every n in start..end { selection.holds(n) == pick.holds(n) }
  claim pick.count(first, end)
    == pick.count(first, start) + selection.rank(end) - selection.rank(start)
  claim pick.count(first, first) == 0
  decreases end - start

  if start < end {
    stretch_adds_picks(pick, selection, first, start, end - 1)
    picks_step(selection, end - 1)
  }
}

proof fn side_makes_endless(pick: Pick, selection: Selection, start: Int, is_above: Bool) {
  require every n: Integer {
    if is_outward(n.value, start, is_above) { selection.holds(n.value) == pick.holds(n.value) }
  }

  claim selection.is_empty() or not pick.is_finite()

  if not selection.is_empty() {
    period = selection.members.period * selection.positions.period
    prove every bound: Integer {
      any n: Integer { is_beyond(n.value, bound.value) and pick.holds(n.value) }
    } by {
      from = if is_above { max(start, bound.value + 1) } else { min(start, -bound.value) - period }
      picks_recur(selection, from)
      prove every n in from..from + period {
        if selection.holds(n) {
          any m: Integer { is_beyond(m.value, bound.value) and pick.holds(m.value) }
        }
      } by {
        m = Integer { value: n }
        prove is_beyond(m.value, bound.value) and pick.holds(m.value)
      }
    }
  }
}

proof fn counts_are_alike(pick: Pick, holds: pure fn(Int) -> Bool, start: Int, end: Int) {
  require every n: Integer { holds(n.value) == pick.holds(n.value) }
  claim pick.count(start, end) == range_list(start, end).count(holds)
  decreases end - start

  if start < end { counts_are_alike(pick, holds, start, end - 1) }
}

proof fn small_picks_are_kept(pick: Pick, holds: pure fn(Int) -> Bool, limit: Int) {
  require every n: Integer { holds(n.value) == pick.holds(n.value) }
  claim if is_small(holds, limit) { not pick.is_large(limit) }

  if is_small(holds, limit) {
    prove every span: Span { pick.count(span.start, span.end) <= min(limit, 1_000_000) } by {
      counts_are_alike(pick, holds, span.start, span.end)
    }
  }
}
