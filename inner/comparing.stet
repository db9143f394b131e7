// Compares two sets, stretch by stretch (stretches.stet). It never builds a combined pattern, and
// so needs no limit.

part of repeating

// The same members can be cut into pieces in several ways, so the fields can't just be compared.
fn have_same_members(left: Layout, right: Layout) -> Bool {
  claim result == every n: Integer { left.holds(n.value) == right.holds(n.value) }

  proof same_sets_have_same_side(left, right, false)
  proof same_sets_have_same_side(left, right, true)
  if left.below() != right.below() or left.above() != right.above() { return false }

  cuts = cuts_of_both(left, right)
  proof follows_beyond_cuts(left, cuts)
  proof follows_beyond_cuts(right, cuts)
  var are_identical = Map<Pair, Bool>()
  var patience = 2 * i128(left.run_count() + right.run_count())
  for at, stretch in stretches(left, right, cuts) {
    invariant every n: Integer {
      if at < cuts.size and n.value < cuts[at] { left.holds(n.value) == right.holds(n.value) }
    }

    invariant every pair, is_identical in are_identical {
      if is_identical { left.patterns.get(pair.0) == right.patterns.get(pair.1) }
    }

    a = left.patterns[stretch.pair.0]
    b = right.patterns[stretch.pair.1]
    if are_identical.get_or_insert_by(stretch.pair, () => a == b) { continue }
    if a.first_difference(b, stretch.span) is not none { return false }

    // Patterns that differ only at many exceptions would each time be walked for a period or so.
    // So once every run could have been passed, searches take over, which can skip.
    patience -= a.edge_count_in(stretch.span)
    if patience < 0 { return is_subset(left, right) and is_subset(right, left) }
  }

  true
}

fn is_subset(part: Layout, whole: Layout) -> Bool {
  claim result == every n: Integer { not part.holds(n.value) or whole.holds(n.value) }

  not have_common_member(part, whole.complement())
}

fn have_common_member(left: Layout, right: Layout) -> Bool {
  claim result == any n: Integer { left.holds(n.value) and right.holds(n.value) }

  proof sides_meet_in_sets(left, right, false)
  proof sides_meet_in_sets(left, right, true)
  if ever_meet(left.below(), right.below()) or ever_meet(left.above(), right.above()) {
    return true
  }

  cuts = cuts_of_both(left, right)
  proof follows_beyond_cuts(left, cuts)
  proof follows_beyond_cuts(right, cuts)

  // A pair of patterns that never meet has no search.
  var searches = Map<Pair, Search?>()
  for at, stretch in stretches(left, right, cuts) {
    invariant every n: Integer {
      if at < cuts.size and n.value < cuts[at] {
        not (left.holds(n.value) and right.holds(n.value))
      }
    }

    invariant every pair, search in searches { is_search_for(search, left, right, pair) }

    a = left.patterns[stretch.pair.0]
    b = right.patterns[stretch.pair.1]
    prove every n in stretch.span.start..stretch.span.end {
      both_hold(left, right, stretch.pair, n) == (left.holds(n) and right.holds(n))
    }

    if not searches.has(stretch.pair) {
      rest = Span { start: stretch.span.start, end: cuts[cuts.size - 1] }
      searches[stretch.pair] = if ever_meet(a, b) { Search.new(a, b, rest) } else { none }
    }

    edit search = searches[stretch.pair] else continue
    if search.first_run_in(stretch.span) is not none { return true }
  }

  false
}

fn ever_meet(left: Pattern, right: Pattern) -> Bool {
  claim result == any n: Integer { left.holds(n.value) and right.holds(n.value) }

  meet_by_ranks(left, right)
    else meet_by_ranks(right, left)
    else (not Overlap.of(left, right).is_empty())
}

// It's none unless the sparse pattern has far fewer runs.
fn meet_by_ranks(dense: Pattern, sparse: Pattern) -> Bool? {
  claim if result is some(meet) {
    meet == any n: Integer { dense.holds(n.value) and sparse.holds(n.value) }
  }

  ranks = try sparse_ranks(dense, sparse, limit: Int.max_value())
  if ranks.is_empty() { return false }

  proof picks_recur(Selection { members: dense, positions: ranks, offset: 0 }, 0)
  true
}
