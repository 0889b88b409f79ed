// Counts a history that comes in pieces.

part of rainflow

// Counts a history as it arrives, and keeps only the leftovers from one piece to the next. `size`
// is the number of samples so far.
pub type Counter {
  pub readonly leftovers: List<Point>,
  pub readonly size: Size,
  history: ProofOnly<List<Int>>,
}
  claim @size == @history.size and @leftovers == paired(@history).open

pub fn Counter.new() -> Counter {
  claim result.history.is_empty()

  Counter { leftovers: [], size: 0, history: proof_only([]) }
}

// Counts the next samples, and returns the cycles that they close, in the order that they close.
// Positions are counted from the start of the whole history.
pub fn Counter.add(edit self, samples: [Int]) -> List<Cycle> {
  claim @history == old @history + samples
  claim paired(@history).closed == paired(old @history).closed + result

  proof carrying_on(@history, samples)
  new_size = total_size(@size, samples.size)
  var closed = List<Cycle>()
  pair_samples(edit @leftovers, edit closed, samples, @size, :close)
  @size = new_size
  @history = proof_only(@history + samples)
  closed
}

// A stretch of a history that was counted without knowing what comes before or after it.
pub type Piece { closed: List<Cycle>, open: List<Point>, size: Size, samples: ProofOnly<List<Int>> }
  claim @size == @samples.size
  claim @open == after_points([], numbered(@samples, 0), :keep_open).open
  claim @closed == after_points([], numbered(@samples, 0), :keep_open).closed

// Counts one stretch of a history for `join`. Pieces can be counted in any order, or all at once on
// several cores.
pub fn count_piece(samples: [Int]) -> Piece {
  claim result.samples == samples

  var open = List<Point>(), closed = List<Cycle>()
  pair_samples(edit open, edit closed, samples, 0, :keep_open)
  Piece { closed, open, size: samples.size, samples: proof_only(samples) }
}

// Returns just what `count` would for the pieces' samples, laid end to end. Only the points that
// each piece left open are paired again.
pub fn join(pieces: [Piece]) -> Count {
  claim is_count_of(result.cycles, result.leftovers, pieces.flat_map(piece => piece.samples))

  var leftovers = List<Point>(), cycles = List<Cycle>(), offset: Size = 0
  for at, piece in pieces {
    spec history = pieces[..at].flat_map(earlier => earlier.samples)

    invariant offset == history.size and leftovers == paired(history).open
    invariant is_permutation(cycles, paired(history).closed)

    end = total_size(offset, piece.size)
    pair_piece(edit leftovers, edit cycles, piece, offset)
    proof joining_a_piece(history, piece.samples)
    offset = end
  }

  in_order(cycles, leftovers)
}

fn pair_piece(edit open: List<Point>, edit closed: List<Cycle>, piece: Piece, offset: Size) {
  spec replay = after_points(old open, points_moved(piece.open, offset), :close)
  claim open == replay.open
  claim closed == old closed + cycles_moved(piece.closed, offset) + replay.closed

  for at, cycle in piece.closed {
    invariant closed == old closed + cycles_moved(piece.closed[..at], offset)

    closed.push(cycle.moved(offset))
  }

  for at, point in piece.open {
    spec so_far = after_points(old open, points_moved(piece.open, offset)[..at], :close)

    invariant open == so_far.open
    invariant closed == old closed + cycles_moved(piece.closed, offset) + so_far.closed

    pair_point(edit open, edit closed, point.moved(offset), :close)
  }
}

fn Point.moved(self, offset: Size) -> Point { Point { at: total_size(offset, @at), value: @value } }

fn Cycle.moved(self, offset: Size) -> Cycle {
  Cycle { start: @start.moved(offset), turn: @turn.moved(offset) }
}

fn total_size(earlier: Size, later: Size) -> Size {
  Size.of(earlier + later) else panic("a history has at most 2^56 samples")
}
