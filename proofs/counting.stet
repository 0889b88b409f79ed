// Why pairing shares out the turning points, and leaves nothing that should have closed.

part of rainflow

// The points go up and down by turns.
spec fn zigzags(points: [Point]) -> Bool {
  (every i in 1..points.size { points[i - 1].value != points[i].value })
    and every i in 2..points.size {
      (points[i - 2].value < points[i - 1].value) == (points[i].value < points[i - 1].value)
    }
}

// Closing takes pairs off the end, and leaves the history heading the same way.
proof fn closing_takes_pairs(open: [Point], value: Int, ties: Ties) {
  spec rest = closing(open, value, ties).open
  claim rest.size <= open.size
    and rest == open[..rest.size]
    and not closes_last_pair(rest, value, ties)
  claim if open.size > 0 {
    rest.size > 0
      and (if open[open.size - 1].value < value {
        rest[rest.size - 1].value <= open[open.size - 1].value
      })
      and (if open[open.size - 1].value > value {
        rest[rest.size - 1].value >= open[open.size - 1].value
      })
  }

  decreases open.size

  if closes_last_pair(open, value, ties) { closing_takes_pairs(open[..open.size - 2], value, ties) }
}

proof fn closing_keeps_uses(open: [Point], value: Int, ties: Ties, at: Int) {
  spec after = closing(open, value, ties)
  claim uses_of(after.closed, after.open, at) == times_at(open, at)

  decreases open.size

  if closes_last_pair(open, value, ties) {
    closing_keeps_uses(open[..open.size - 2], value, ties, at)
  }
}

proof fn closing_uses_open_points(open: [Point], value: Int, ties: Ties) {
  claim every cycle in closing(open, value, ties).closed {
    open.has(cycle.start) and open.has(cycle.turn)
  }

  decreases open.size

  if closes_last_pair(open, value, ties) {
    closing_uses_open_points(open[..open.size - 2], value, ties)
  }
}

proof fn closing_keeps_zigzag(open: [Point], point: Point, ties: Ties) {
  require zigzags(open + [point])
  claim zigzags(closing(open, point.value, ties).open + [point])
  decreases open.size

  if closes_last_pair(open, point.value, ties) {
    closing_keeps_zigzag(open[..open.size - 2], point, ties)
  }
}

proof fn closing_keeps_span(open: [Point], point: Point, ties: Ties, value: Int) {
  require spans(open + [point], value)
  claim spans(closing(open, point.value, ties).open + [point], value)
  decreases open.size

  if closes_last_pair(open, point.value, ties) {
    closing_keeps_span(open[..open.size - 2], point, ties, value)
  }
}

proof fn point_leaves_nothing_to_close(open: [Point], point: Point) {
  require zigzags(open), has_nothing_to_close(open)

  spec after = after_point(open, point, :close).open
  claim zigzags(after) and has_nothing_to_close(after)

  if not stays_at(open, point.value) {
    rest = without_passed(open, point.value)
    closing_keeps_zigzag(rest, point, :close)
    closing_takes_pairs(rest, point.value, :close)
  }
}

proof fn points_leave_nothing_to_close(points: [Point]) {
  spec after = after_points([], points, :close).open
  claim zigzags(after) and has_nothing_to_close(after)

  if points.last() is some(point) {
    earlier = points[..points.size - 1]
    points_leave_nothing_to_close(earlier)
    point_leaves_nothing_to_close(after_points([], earlier, :close).open, point)
  }
}

proof fn point_keeps_span(open: [Point], point: Point, value: Int) {
  require spans(open, value) or value == point.value
  claim spans(after_point(open, point, :close).open, value)

  if not stays_at(open, point.value) {
    closing_keeps_span(without_passed(open, point.value), point, :close, value)
  }
}

proof fn open_points_span(points: [Point], i: Int) {
  require 0 <= i < points.size
  claim spans(after_points([], points, :close).open, points[i].value)

  earlier = points[..points.size - 1]
  if i < earlier.size { open_points_span(earlier, i) }
  point_keeps_span(after_points([], earlier, :close).open, points[points.size - 1], points[i].value)
}

proof fn pairing_keeps_uses(history: [Int], at: Int) {
  require history.size <= 1 << 56
  claim ends_like(paired(history).open, history)
  claim uses_of(paired(history).closed, paired(history).open, at) == times_at(turns(history), at)
  claim paired(history).open.last() == turns(history).last()

  if history.last() is some(value) {
    earlier = history[..history.size - 1]
    pairing_keeps_uses(earlier, at)
    turns_follow(earlier)
    rest = without_passed(paired(earlier).open, value)
    closing_takes_pairs(rest, value, :close)
    closing_keeps_uses(rest, value, :close, at)
  }
}

proof fn pairing_uses_samples(history: [Int], ties: Ties) {
  require history.size <= 1 << 56

  spec after = after_points([], numbered(history, 0), ties)
  claim is_in_order(after.open)
  claim every point in after.open { is_sample_of(point, history) }
  claim every cycle in after.closed {
    is_sample_of(cycle.start, history) and is_sample_of(cycle.turn, history)
  }

  if history.last() is some(value) {
    earlier = history[..history.size - 1]
    pairing_uses_samples(earlier, ties)
    rest = without_passed(after_points([], numbered(earlier, 0), ties).open, value)
    closing_takes_pairs(rest, value, ties)
    closing_uses_open_points(rest, value, ties)
  }
}

proof fn count_shares_out(cycles: [Cycle], leftovers: [Point], history: [Int]) {
  require history.size <= 1 << 56
  claim if is_count_of(cycles, leftovers, history) { shares_out(cycles, leftovers, history) }

  pairing_uses_samples(history, :close)
  prove every at in 0..history.size {
    uses_of(paired(history).closed, paired(history).open, at)
      == if is_turning_point(history, at) { 1 } else { 0 }
  } by {
    pairing_keeps_uses(history, at)
    turn_is_found(history, at)
  }
}

proof fn leftovers_are_sound(history: [Int]) {
  require history.size <= 1 << 56

  spec leftovers = paired(history).open
  claim is_in_order(leftovers) and has_nothing_to_close(leftovers)
  claim every at in 0..history.size { spans(leftovers, history[at]) } by {
    open_points_span(numbered(history, 0), at)
  }

  pairing_uses_samples(history, :close)
  points_leave_nothing_to_close(numbered(history, 0))
}
