// Builds a set from low to high. It merges pieces as it goes, so that a set doesn't keep the cuts
// of every set that went into it.

part of repeating

// Every draft has the constant patterns at these indexes.
const no_members: Size = 0
const all_members: Size = 1

type Draft {
  set: Layout,
  // The pattern that `finish_at` switches to.
  highest: Size,
  indexes: Map<Pattern, Size>,
  run_count: Int,
  // Where each pair of patterns was last seen to differ. A piece is compared with its neighbors
  // again each time that it grows, and this saves walking it from its start.
  differences: Map<(Size, Size), i128>,
}
  claim every pattern, index in @indexes {
    index < @set.patterns.size and @set.patterns[index] == pattern
  }
  claim @set.patterns.size >= 2 and @highest < @set.patterns.size
  claim @run_count == @set.patterns.sum(pattern => pattern.run_count())
  claim every n: Integer {
    not @set.patterns[no_members].holds(n.value) and @set.patterns[all_members].holds(n.value)
  }

fn Draft.new(lowest: Pattern) -> Draft {
  claim result.set.pieces.is_empty() and result.set.patterns[result.set.lowest] == lowest

  (nothing, everything) = (Pattern.constant(false), Pattern.constant(true))
  var draft = Draft {
    set: Layout { patterns: [nothing, everything], lowest: no_members, pieces: [] },
    highest: no_members,
    indexes: Map.of_pairs([(nothing, no_members), (everything, all_members)]),
    run_count: 0,
    differences: Map(),
  }

  draft.set.lowest = draft.index_of(lowest)
  draft
}

// What the draft's memory goes by. A pattern takes as much as 10 runs before it has any.
fn Draft.size(self) -> Int { @set.pieces.size + 10 * @set.patterns.size + @run_count }

// Adds the pattern if it's new.
fn Draft.index_of(edit self, pattern: Pattern) -> Size {
  claim result < @set.patterns.size and @set.patterns[result] == pattern
  claim (old @set.patterns).is_prefix_of(@set.patterns)
  claim @set.lowest == old @set.lowest and @set.pieces == old @set.pieces
  claim every n: Integer { @set.holds(n.value) == (old @set).holds(n.value) }

  if @indexes.get(pattern) is some(index) { return index }

  @indexes[pattern] = @set.patterns.size
  @set.patterns.push(pattern)
  @run_count += pattern.run_count()
  @set.patterns.size - 1
}

// A pattern of a set that a draft is built from. It remembers its index in the draft, since
// `index_of` would hash all of its runs each time.
type SourcePattern { pattern: read Pattern, index_in_draft: Size? }

fn SourcePattern.new(pattern: Pattern) -> SourcePattern {
  SourcePattern { pattern, index_in_draft: none }
}

fn Draft.index_of_source(edit self, edit source: SourcePattern) -> Size {
  proved require source.is_for(source.pattern, @set.patterns)
  claim source.is_for(old source.pattern, @set.patterns) and source.index_in_draft == result
  claim @set.grew_from(old @set)
  claim every n: Integer { @set.holds(n.value) == (old @set).holds(n.value) }

  index = source.index_in_draft else @index_of(source.pattern)
  source.index_in_draft = index
  index
}

// Has the set follow this pattern from `start` on.
fn Draft.switch_at(edit self, start: i128, pattern: Size) {
  require pattern < @set.patterns.size and (@set.pieces.last()?.start else start) <= start
  claim every n: Integer {
    @set.holds(n.value)
      == if n.value < start {
        (old @set).holds(n.value)
      } else {
        @set.patterns[pattern].holds(n.value)
      }
  }

  claim @set.patterns == old @set.patterns and @set.lowest == old @set.lowest
  claim @set.index_after(@set.pieces.size) == pattern

  // The last piece now has an end. It goes if either of its neighbors can take its place.
  var from = start
  while @set.pieces.last() is some(last) {
    invariant from <= start and (@set.pieces.last()?.start else from) <= from
    invariant every n: Integer {
      if n.value < from { @set.holds(n.value) == (old @set).holds(n.value) }
    }

    invariant every n in from..start { @set.patterns[pattern].holds(n) == (old @set).holds(n) }

    span = Span { start: last.start, end: from }
    if @agree(last.pattern, @set.index_after(@set.pieces.size - 1), span) {
      _ = @set.pieces.pop()
    } else if @agree(last.pattern, pattern, span) {
      _ = @set.pieces.pop()
      from = span.start
    } else {
      @set.pieces[@set.pieces.size - 1].pattern = @simplest(last.pattern, span)
      break
    }
  }

  if @set.index_after(@set.pieces.size) != pattern {
    @set.pieces.push(Piece { start: from, pattern })
  }
}

fn Draft.agree(edit self, a: Size, b: Size, span: Span) -> Bool {
  require a < @set.patterns.size and b < @set.patterns.size
  claim identical(@set, old @set)
  claim if result {
    every n in span.start..span.end { @set.patterns[a].holds(n) == @set.patterns[b].holds(n) }
  }

  if a == b { return true }

  // Different patterns can't agree for as long as a period of each.
  if span.length() >= i128(@set.patterns[a].period) + @set.patterns[b].period { return false }
  if @differences.get((a, b)) is some(n) and span.start <= n < span.end { return false }

  difference = @set.patterns[a].first_difference(@set.patterns[b], span) else return true
  @differences[(a, b)] = difference
  false
}

// A constant pattern if one will do for the span, and otherwise the given one.
fn Draft.simplest(self, pattern: Size, span: Span) -> Size {
  require pattern < @set.patterns.size
  claim result < @set.patterns.size
  claim every n in span.start..span.end {
    @set.patterns[result].holds(n) == @set.patterns[pattern].holds(n)
  }

  constant = if @set.patterns[pattern].has(span.start) { all_members } else { no_members }
  difference = @set.patterns[pattern].first_difference(@set.patterns[constant], span)
  if difference is none { constant } else { pattern }
}

// Returns the set, which follows the highest pattern from its last cut on.
fn Draft.finish_at(take self, last_cut: i128) -> Layout {
  spec above = (old @set).patterns[old @highest]

  claim every n: Integer {
    result.holds(n.value)
      == if n.value < last_cut { (old @set).holds(n.value) } else { above.holds(n.value) }
  }

  claim result.below() == (old @set).below() and result.above() == above

  @switch_at(last_cut, @highest)
  @finish()
}

// Returns the set, without the patterns that no piece uses.
fn Draft.finish(take self) -> Layout {
  claim every n: Integer { result.holds(n.value) == (old @set).holds(n.value) }
  claim result.below() == (old @set).below() and result.above() == (old @set).above()

  // Freeing these copies of the patterns makes room for the result's.
  @indexes = Map()
  var patterns: List<Pattern> = [@set.below()], pieces = List<Piece>()
  var renumbered = Map<Size, Size>.of_pairs([(@set.lowest, 0)])
  for at, piece in @set.pieces {
    invariant patterns.size > 0 and patterns[0] == @set.below() and pieces.size == at
    invariant every index, new in renumbered {
      index < @set.patterns.size and new < patterns.size and patterns[new] == @set.patterns[index]
    }

    invariant every i in 0..at {
      pieces[i].start == @set.pieces[i].start
        and pieces[i].pattern < patterns.size
        and patterns[pieces[i].pattern] == @set.patterns[@set.pieces[i].pattern]
    }

    if not renumbered.has(piece.pattern) {
      renumbered[piece.pattern] = patterns.size
      patterns.push(@set.patterns[piece.pattern])
    }

    pieces.push(Piece { start: piece.start, pattern: renumbered[piece.pattern] })
  }

  set = Layout { patterns, lowest: 0, pieces }
  prove every n: Integer { set.holds(n.value) == @set.holds(n.value) } by {
    follows_piece(@set, started_by(@set.pieces, n.value), n.value)
    follows_piece(set, started_by(@set.pieces, n.value), n.value)
  }

  set
}
