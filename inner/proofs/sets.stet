// Definitions and lemmas for the proofs about sets.

part of repeating

spec fn are_in_order(pieces: [Piece]) -> Bool {
  every j in 0..pieces.size {
    every i in 0..j { pieces[i].start <= pieces[j].start }
  }
}

// The pattern of the last piece that starts at or before n.
spec fn pattern_at(lowest: Int, pieces: [Piece], n: Int) -> Int {
  claim result == lowest or any piece in pieces { piece.pattern == result }

  last = pieces.last() else return lowest
  if last.start <= n { last.pattern } else { pattern_at(lowest, pieces[..pieces.size - 1], n) }
}

// Whether just this many pieces start at or before n.
spec fn is_in_piece(pieces: [Piece], started: Int, n: Int) -> Bool {
  0 <= started <= pieces.size
    and (started == 0 or pieces[started - 1].start <= n)
    and (started == pieces.size or n < pieces[started].start)
}

spec fn started_by(pieces: [Piece], n: Int) -> Int {
  claim is_in_piece(pieces, result, n)

  last = pieces.last() else return 0
  if last.start <= n { pieces.size } else { started_by(pieces[..pieces.size - 1], n) }
}

proof fn pattern_of_piece(lowest: Int, pieces: [Piece], started: Int, n: Int) {
  require are_in_order(pieces), is_in_piece(pieces, started, n)
  claim pattern_at(lowest, pieces, n)
    == if started == 0 { lowest } else { pieces[started - 1].pattern }

  if started < pieces.size {
    pattern_of_piece(lowest, pieces[..pieces.size - 1], started, n)
  }
}

proof fn follows_piece(set: RepeatingSet, started: Int, n: Int) {
  require is_in_piece(set.pieces, started, n)
  claim pattern_at(set.lowest, set.pieces, n) == set.index_after(started)
  claim set.holds(n) == set.patterns[set.index_after(started)].holds(n)

  pattern_of_piece(set.lowest, set.pieces, started, n)
}

proof fn follows_throughout(set: RepeatingSet, started: Int) {
  require 0 <= started <= set.pieces.size
  claim every n: i128 {
    if is_in_piece(set.pieces, started, n) {
      set.holds(n) == set.patterns[set.index_after(started)].holds(n)
    }
  } by {
    follows_piece(set, started, n)
  }
}

proof fn pieces_move(lowest: Int, pieces: [Piece], moved: [Piece], distance: Int, n: Int) {
  require moved.size == pieces.size
  require every i in 0..pieces.size {
    moved[i].start == pieces[i].start + distance and moved[i].pattern == pieces[i].pattern
  }

  claim pattern_at(lowest, moved, n) == pattern_at(lowest, pieces, n - distance)

  if pieces.size > 0 {
    pieces_move(lowest, pieces[..pieces.size - 1], moved[..pieces.size - 1], distance, n)
  }
}
