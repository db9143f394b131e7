// Compares two sets, piece by piece. It never builds a combined pattern, and so needs no limit.

part of repeating

// The index of a pattern in the left set, and of one in the right set.
type Pair = (Size, Size)

// A span in which neither set has a cut, with the patterns that they follow there.
data Stretch { span: Span, pair: Pair }

// The stretches from the first cut of either set to the last, in order. Beyond those, each set
// follows its `below` or its `above`.
fn stretches(left: RepeatingSet, right: RepeatingSet) -> List<Stretch> {
  cuts = cuts_of_both(left, right)
  List.filled_by(max(cuts.size - 1, 0), at => Stretch {
    span: Span { start: cuts[at], end: cuts[at + 1] },
    pair: (left.index_at(cuts[at]), right.index_at(cuts[at])),
  })
}

fn cuts_of_both(left: RepeatingSet, right: RepeatingSet) -> List<i128> {
  var cuts = left.pieces.map(piece => piece.start) + right.pieces.map(piece => piece.start)
  cuts.sort()
  cuts.dedup()
  cuts
}

// The same members can be cut into pieces in several ways, so the fields can't just be compared.
fn have_same_members(left: RepeatingSet, right: RepeatingSet) -> Bool {
  if left.below() != right.below() or left.above() != right.above() { return false }

  var are_identical = Map<Pair, Bool>()
  for stretch in stretches(left, right) {
    a = left.patterns[stretch.pair.0]
    b = right.patterns[stretch.pair.1]
    if are_identical.get_or_insert_by(stretch.pair, () => a == b) { continue }
    if not a.agrees_with(b, stretch.span) { return false }
  }

  true
}

fn have_common_member(left: RepeatingSet, right: RepeatingSet) -> Bool {
  if ever_meet(left.below(), right.below()) or ever_meet(left.above(), right.above()) {
    return true
  }

  var can_meet = Map<Pair, Bool>()
  for stretch in stretches(left, right) {
    a = left.patterns[stretch.pair.0]
    b = right.patterns[stretch.pair.1]
    if not can_meet.get_or_insert_by(stretch.pair, () => ever_meet(a, b)) { continue }

    if runs_meeting(a, b, stretch.span, most: 0) is none { return true }
  }

  false
}

fn ever_meet(left: Pattern, right: Pattern) -> Bool { not Overlap.of(left, right).is_empty() }
