// Why the largest swing is the one between a history's highest and lowest samples.
//
// The swings between leftovers grow and then shrink, since a small one between two larger ones
// would have closed. So the last one that grew covers all the others.

part of rainflow

// The index of the point that ends that swing.
spec fn widest(points: [Point]) -> Int {
  claim 1 <= result < max(points.size, 2)

  last = points.size - 1
  if last < 2 { return 1 }
  if gap(points[last - 1], points[last]) > gap(points[last - 2], points[last - 1]) { return last }
  widest(points[..last])
}

proof fn widest_covers_all(points: [Point]) {
  require points.size >= 2, zigzags(points), has_nothing_to_close(points)

  spec a = points[widest(points) - 1].value
  spec b = points[widest(points)].value
  claim every point in points { min(a, b) <= point.value <= max(a, b) }

  if points.size > 2 {
    front = points[..points.size - 1]
    widest_covers_all(front)

    // If the last swing grew, so did the one before it, or that one would have closed.
    prove if widest(points) == front.size { widest(front) == front.size - 1 }
  }
}

proof fn one_swing_covers_the_history(history: [Int]) {
  require history.size <= 1 << 56

  spec open = paired(history).open
  claim open.size < 2
    or stays_between(
      history,
      0,
      history.size,
      open[widest(open) - 1].value,
      open[widest(open)].value,
    )

  leftovers_are_sound(history)
  points_leave_nothing_to_close(numbered(history, 0))
  if open.size >= 2 { widest_covers_all(open) }
}

// So that half cycle is as high and as wide as any closed cycle.
proof fn one_half_covers_the_cycles(counted: Count, history: [Int]) {
  spec open = counted.leftovers
  claim if counted.has_swings_of(history) {
    every cycle in counted.cycles {
      open.size >= 2
        and size_of(cycle) <= gap(open[widest(open) - 1], open[widest(open)])
        and peak_of(cycle) <= max(open[widest(open) - 1].value, open[widest(open)].value)
    }
  }

  if counted.has_swings_of(history) {
    one_swing_covers_the_history(history)
    leftovers_are_sound(history)
    pairing_makes_loops(history, history.size)
    pairing_uses_samples(history, :close)
  }
}

proof fn no_cycle_is_larger_than_the_halves(counted: Count) {
  claim every history: List<Int> {
    if counted.has_swings_of(history) {
      every cycle in counted.cycles { size_of(cycle) <= largest_range(counted.half_cycles()) }
    }
  } by {
    one_half_covers_the_cycles(counted, history)
  }
}

proof fn shortening_keeps_only_samples(counted: Count, short: Shortened, history: [Int]) {
  require shares_out(counted.cycles, counted.leftovers, history), short.is_made_from(counted)
  claim every value in short.history { history.has(value) }

  prove every cycle in short.kept.cycles { counted.cycles.has(cycle) }
  prove every point in short.kept.turning_points() { is_sample_of(point, history) }
}

proof fn shortening_spans_the_samples(counted: Count, short: Shortened, history: [Int]) {
  require every value in history { spans(counted.leftovers, value) }
  require every point in counted.leftovers { short.history.has(point.value) }
  claim every value in history {
    (any kept in short.history { kept <= value }) and any kept in short.history { kept >= value }
  }
}
