// Builds a set from low to high. It merges pieces as it goes, so that a set doesn't keep the cuts
// of every set that went into it.

part of repeating

// Every draft has the constant patterns at these indexes.
const no_members: Size = 0
const all_members: Size = 1

type Draft { set: RepeatingSet, indexes: Map<Pattern, Size> }

fn Draft.new(lowest: Pattern) -> Draft {
  var draft = Draft { set: RepeatingSet { patterns: [], lowest: 0, pieces: [] }, indexes: Map() }
  _ = draft.index_of(Pattern.constant(false))
  _ = draft.index_of(Pattern.constant(true))
  draft.set.lowest = draft.index_of(lowest)
  draft
}

// Adds the pattern if it's new.
fn Draft.index_of(edit self, pattern: Pattern) -> Size {
  if @indexes.get(pattern) is some(index) { return index }

  @indexes[pattern] = @set.patterns.size
  @set.patterns.push(pattern)
  @set.patterns.size - 1
}

// Has the set follow this pattern from `start` on, which can't be before an earlier switch.
fn Draft.switch_at(edit self, start: i128, pattern: Size) {
  // The last piece now has an end. It goes if either of its neighbors can take its place.
  var from = start
  while @set.pieces.last() is some(last) {
    span = Span { start: last.start, end: from }
    if @agree(last.pattern, @set.index_after(@set.pieces.size - 1), span) {
      _ = @set.pieces.pop()
    } else if @agree(last.pattern, pattern, span) {
      _ = @set.pieces.pop()
      from = span.start
    } else {
      @set.pieces[@set.pieces.size - 1].pattern = @simplest(last.pattern, span)
      break
    }
  }

  if @set.index_after(@set.pieces.size) != pattern {
    @set.pieces.push(Piece { start: from, pattern })
  }
}

fn Draft.agree(self, a: Size, b: Size, span: Span) -> Bool {
  a == b or @set.patterns[a].agrees_with(@set.patterns[b], span)
}

// A constant pattern if one will do for the span, and otherwise the given one.
fn Draft.simplest(self, pattern: Size, span: Span) -> Size {
  if @agree(pattern, no_members, span) { return no_members }
  if @agree(pattern, all_members, span) { all_members } else { pattern }
}

// Returns the set, without the patterns that no piece uses.
fn Draft.finish(take self) -> RepeatingSet {
  var set = take @set
  var renumbered = Map<Size, Size>.of_pairs([(set.lowest, 0)])
  for edit piece in set.pieces {
    piece.pattern = renumbered.get_or_insert(piece.pattern, renumbered.size)
  }

  patterns = renumbered.keys().map(index => set.patterns[index])
  RepeatingSet { patterns, lowest: 0, pieces: take set.pieces }
}
