// Lays two sets side by side, and cuts the integers wherever either has a cut. Comparing and
// combining both go through the stretches that this leaves.

part of repeating

// The index of a pattern in the left set, and of one in the right set.
type Pair = (Size, Size)

// A span in which neither set has a cut, with the patterns that they follow there.
data Stretch { span: Span, pair: Pair }

// The starts of both sets' pieces, in order. Before the first, each set follows its `below`, and
// from the last on, its `above`.
fn cuts_of_both(left: Layout, right: Layout) -> List<i128> {
  claim are_cuts_of(result, left) and are_cuts_of(result, right)

  var cuts = left.pieces.map(piece => piece.start) + right.pieces.map(piece => piece.start)
  cuts.sort()
  cuts.dedup()
  cuts
}

// The stretch from each cut to the next.
fn stretches(left: Layout, right: Layout, cuts: [i128]) -> List<Stretch> {
  proved require are_cuts_of(cuts, left) and are_cuts_of(cuts, right)
  claim result.size == max(cuts.size - 1, 0)
  claim every at, stretch in result {
    stretch.span.start == cuts[at] and stretch.span.end == cuts[at + 1]
  }

  claim every stretch in result {
    left.follows(stretch.pair.0, stretch.span) and right.follows(stretch.pair.1, stretch.span)
  }

  between_cuts = List.filled_by(max(cuts.size - 1, 0), at => Stretch {
    span: Span { start: cuts[at], end: cuts[at + 1] },
    pair: (left.index_at(cuts[at]), right.index_at(cuts[at])),
  })

  prove every at, stretch in between_cuts {
    left.follows(stretch.pair.0, stretch.span) and right.follows(stretch.pair.1, stretch.span)
  } by {
    follows_between_cuts(left, cuts, at)
  }

  between_cuts
}
