// Terms for turning points, and for the cycles that are in a history. They call none of the
// package's code.

part of rainflow

// The first sample is a turning point. So is one that the history rose to and doesn't next rise
// from, or fell to and doesn't next fall from.
pub spec fn is_turning_point(history: [Int], at: Int) -> Bool {
  if not (0 <= at < history.size) { return false }
  if at == 0 { return true }
  next = history[at..].first_where(value => value != history[at]) else history[at]
  (history[at - 1] < history[at] and next <= history[at])
    or (history[at - 1] > history[at] and next >= history[at])
}

pub spec fn is_sample_of(point: Point, history: [Int]) -> Bool {
  point.at < history.size and history[point.at] == point.value
}

pub spec fn is_in_order(points: [Point]) -> Bool {
  every j in 0..points.size {
    every i in 0..j { points[i].at < points[j].at }
  }
}

pub spec fn times_at(points: [Point], at: Int) -> Int { points.count(point => point.at == at) }

// The number of times that a count uses the sample at this position.
pub spec fn uses_of(cycles: [Cycle], leftovers: [Point], at: Int) -> Int {
  cycles.count(cycle => cycle.start.at == at)
    + cycles.count(cycle => cycle.turn.at == at)
    + times_at(leftovers, at)
}

// Each turning point is in exactly one cycle or in the leftovers, and they hold nothing else.
pub spec fn shares_out(cycles: [Cycle], leftovers: [Point], history: [Int]) -> Bool {
  (every at in 0..history.size {
    uses_of(cycles, leftovers, at) == if is_turning_point(history, at) { 1 } else { 0 }
  })
    and (every cycle in cycles {
      is_sample_of(cycle.start, history) and is_sample_of(cycle.turn, history)
    })
    and (every point in leftovers { is_sample_of(point, history) })
}

pub spec fn gap(a: Point, b: Point) -> Int { max(a.value - b.value, b.value - a.value) }

// No swing is left that has one at least as large on each side, and so should have closed.
pub spec fn has_nothing_to_close(points: [Point]) -> Bool {
  every i in 3..points.size {
    gap(points[i - 2], points[i - 1])
      > min(gap(points[i - 3], points[i - 2]), gap(points[i - 1], points[i]))
  }
}

// One of the points is at least as high as this value, and one is at least as low.
pub spec fn spans(points: [Point], value: Int) -> Bool {
  (any point in points { point.value >= value }) and (any point in points { point.value <= value })
}

pub spec fn size_of(cycle: Cycle) -> Int { gap(cycle.start, cycle.turn) }

pub spec fn peak_of(swing: Cycle) -> Int { max(swing.start.value, swing.turn.value) }

// From one position up to another, the history keeps between two levels.
pub spec fn stays_between(history: [Int], from: Int, to: Int, a: Int, b: Int) -> Bool {
  0 <= from <= to <= history.size and every at in from..to { min(a, b) <= history[at] <= max(a, b) }
}

// This value is back at the level of the cycle's start, or beyond it.
pub spec fn is_back(cycle: Cycle, value: Int) -> Bool {
  cycle.turn.value < cycle.start.value <= value or cycle.turn.value > cycle.start.value >= value
}

// The first position after the cycle's turn where the history is back, or its size if it never is.
pub spec fn end_of(cycle: Cycle, history: [Int]) -> Int {
  if cycle.turn.at >= history.size { return history.size }
  steps =
    history[cycle.turn.at..].find_where(value => is_back(cycle, value)) else return history.size
  cycle.turn.at + steps
}

// The history goes from the cycle's start to its turn and comes back, and meanwhile passes neither.
pub spec fn is_closed_in(cycle: Cycle, history: [Int]) -> Bool {
  end = end_of(cycle, history)
  cycle.start.at < cycle.turn.at < end < history.size
    and stays_between(history, cycle.start.at, end, cycle.start.value, cycle.turn.value)
}

// The history came to the cycle's start in one swing, from the level of its turn or beyond.
pub spec fn rides_on_a_swing(cycle: Cycle, history: [Int]) -> Bool {
  (start, turn) = (cycle.start.value, cycle.turn.value)
  any from in 0..min(cycle.start.at, history.size) {
    (history[from] <= turn < start or history[from] >= turn > start)
      and stays_between(history, from, cycle.start.at, history[from], start)
  }
}

// The point comes before the cycle starts, or once it has ended.
pub spec fn is_outside(point: Point, cycle: Cycle, history: [Int]) -> Bool {
  point.at < cycle.start.at or end_of(cycle, history) <= point.at
}

// One cycle starts and ends on another's way out to its turn, or else on its way back.
pub spec fn is_nested_in(inner: Cycle, outer: Cycle, history: [Int]) -> Bool {
  (outer.start.at < inner.start.at and end_of(inner, history) <= outer.turn.at)
    or (outer.turn.at < inner.start.at and end_of(inner, history) <= end_of(outer, history))
}

// A cycle that starts during another is nested in it, so no two cross.
pub spec fn are_nested_or_apart(cycles: [Cycle], history: [Int]) -> Bool {
  every outer in cycles {
    every inner in cycles {
      inner == outer
        or is_outside(inner.start, outer, history)
        or is_nested_in(inner, outer, history)
    }
  }
}
