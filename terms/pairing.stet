// Terms for what a history's count is. `paired` is the four-point rule as a plain function of the
// history, and the rest build up to it or use it. They call none of the package's code.

part of rainflow

// A proof's numbers have no limit, so this needs some answer for a position that no history has.
spec fn point_at(at: Int, value: Int) -> Point {
  if 0 <= at <= 1 << 56 { Point { at, value } } else { Point { at: 0, value } }
}

spec fn stays_at(points: [Point], value: Int) -> Bool {
  points.size >= 1 and points[points.size - 1].value == value
}

spec fn without_passed(points: [Point], value: Int) -> [Point] {
  if points.size < 2 { return points }
  (before, last) = (points[points.size - 2].value, points[points.size - 1].value)
  if before < last < value or before > last > value { points[..points.size - 1] } else { points }
}

spec data Pairing { open: List<Point>, closed: List<Cycle> }

spec fn closes_last_pair(open: [Point], value: Int, ties: Ties) -> Bool {
  if open.size < 3 { return false }
  (before, start, turn) =
    (open[open.size - 3].value, open[open.size - 2].value, open[open.size - 1].value)
  (before != turn or ties is :close)
    and (before <= turn < start <= value or before >= turn > start >= value)
}

// What closes when the history moves from the last open point to this value.
spec fn closing(open: [Point], value: Int, ties: Ties) -> Pairing {
  decreases open.size

  if not closes_last_pair(open, value, ties) { return Pairing { open, closed: [] } }
  rest = closing(open[..open.size - 2], value, ties)
  Pairing {
    open: rest.open,
    closed: [Cycle { start: open[open.size - 2], turn: open[open.size - 1] }] + rest.closed,
  }
}

spec fn after_point(open: [Point], point: Point, ties: Ties) -> Pairing {
  if stays_at(open, point.value) { return Pairing { open, closed: [] } }
  rest = closing(without_passed(open, point.value), point.value, ties)
  Pairing { open: rest.open + [point], closed: rest.closed }
}

spec fn after_points(open: [Point], points: [Point], ties: Ties) -> Pairing {
  point = points.last() else return Pairing { open, closed: [] }
  before = after_points(open, points[..points.size - 1], ties)
  last = after_point(before.open, point, ties)
  Pairing { open: last.open, closed: before.closed + last.closed }
}

spec fn numbered(samples: [Int], offset: Int) -> [Point] {
  claim result.size == samples.size
  claim every i in 0..samples.size { result[i] == point_at(offset + i, samples[i]) }

  value = samples.last() else return []
  numbered(samples[..samples.size - 1], offset) + [point_at(offset + samples.size - 1, value)]
}

// The points that a whole history leaves open, and its cycles in the order that they close.
spec fn paired(history: [Int]) -> Pairing { after_points([], numbered(history, 0), :close) }

// A count's cycles are those that pairing closes, in the order of their starts.
spec fn is_count_of(cycles: [Cycle], leftovers: [Point], history: [Int]) -> Bool {
  leftovers == paired(history).open
    and is_permutation(cycles, paired(history).closed)
    and cycles.sorted((a, b) => a.start.at < b.start.at)
}

// This is the history's count, though its cycles may be in any order, as they are from a Counter.
spec fn Count.has_swings_of(self, history: [Int]) -> Bool {
  history.size <= 1 << 56
    and @leftovers == paired(history).open
    and is_permutation(@cycles, paired(history).closed)
}
