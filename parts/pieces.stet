// Counts a history that comes in pieces.

part of rainflow

// Counts a history as it arrives, and keeps only the leftovers from one piece to the next. `size`
// is the number of samples so far.
pub type Counter { pub readonly leftovers: List<Point>, pub readonly size: Size }

pub fn Counter.new() -> Counter { Counter { leftovers: [], size: 0 } }

// Counts the next samples, and returns the cycles that they close, in the order that they close.
// Positions are counted from the start of the whole history.
pub fn Counter.add(edit self, samples: [Int]) -> List<Cycle> {
  new_size = total_size(@size, samples.size)
  var closed = List<Cycle>()
  pair_samples(edit @leftovers, edit closed, samples, @size, :close)
  @size = new_size
  closed
}

// A stretch of a history that was counted without knowing what comes before or after it.
pub type Piece { closed: List<Cycle>, open: List<Point>, size: Size }

// Counts one stretch of a history for `join`. Pieces can be counted in any order, or all at once on
// several cores.
pub fn count_piece(samples: [Int]) -> Piece {
  var open = List<Point>(), closed = List<Cycle>()
  pair_samples(edit open, edit closed, samples, 0, :keep_open)
  Piece { closed, open, size: samples.size }
}

// Returns just what `count` would for the pieces' samples, laid end to end. Only the points that
// each piece left open are paired again.
pub fn join(pieces: [Piece]) -> Count {
  var leftovers = List<Point>(), cycles = List<Cycle>(), offset: Size = 0
  for piece in pieces {
    end = total_size(offset, piece.size)
    for cycle in piece.closed { cycles.push(cycle.moved(offset)) }
    for point in piece.open {
      pair_point(edit leftovers, edit cycles, point.moved(offset), :close)
    }

    offset = end
  }

  in_order(cycles, leftovers)
}

fn Point.moved(self, offset: Size) -> Point { Point { at: total_size(offset, @at), value: @value } }

fn Cycle.moved(self, offset: Size) -> Cycle {
  Cycle { start: @start.moved(offset), turn: @turn.moved(offset) }
}

fn total_size(earlier: Size, later: Size) -> Size {
  Size.of(earlier + later) else panic("a history has at most 2^56 samples")
}
