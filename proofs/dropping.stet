// Why dropping the least cycles leaves the others paired as they were.
//
// A cycle that's nested in another is lesser: it's smaller, and its peak is no higher. So a least
// one, which has none lesser, is two neighboring turning points, and the very next point closes it.
// Going straight to that point closes all the same other cycles. The next least cycle can then go
// in the same way, and so on.

part of rainflow

spec fn is_lesser(a: Cycle, b: Cycle) -> Bool {
  size_of(a) < size_of(b) and peak_of(a) <= peak_of(b)
}

spec fn pairing_of(points: [Point]) -> Pairing { after_points([], points, :close) }

// Going from the last point to this value is a change of direction.
spec fn turns_toward(points: [Point], value: Int) -> Bool {
  not stays_at(points, value) and without_passed(points, value).size == points.size
}

proof fn zigzag_grows(points: [Point], point: Point) {
  claim zigzags(points + [point]) == (zigzags(points) and turns_toward(points, point.value))
}

proof fn pairing_of_turns(history: [Int]) {
  require history.size <= 1 << 56
  claim zigzags(turns(history))
  claim pairing_of(turns(history)).open == paired(history).open
  claim pairing_of(turns(history)).closed == paired(history).closed

  if history.last() is some(value) {
    earlier = history[..history.size - 1]
    point = point_at(earlier.size, value)
    pairing_of_turns(earlier)
    one_more_point([], turns(earlier), point, :close)
    replaying_without_passed([], turns(earlier), point)
  }
}

// The open points end where the turning points do, and heading the same way.
proof fn pairing_keeps_heading(points: [Point], value: Int) {
  require zigzags(points)
  claim pairing_of(points).open.last() == points.last()
  claim turns_toward(pairing_of(points).open, value) == turns_toward(points, value)

  if points.last() is some(point) {
    front = points[..points.size - 1]
    pairing_keeps_heading(front, point.value)
    closing_takes_pairs(pairing_of(front).open, point.value, :close)
  }
}

// So the next turning point does nothing but close cycles.
proof fn one_more_turn(points: [Point], point: Point) {
  require zigzags(points + [point])

  spec before = pairing_of(points)
  spec last = closing(before.open, point.value, :close)
  claim pairing_of(points + [point]).open == last.open + [point]
  claim pairing_of(points + [point]).closed == before.closed + last.closed
  claim before.open.last() == points.last()

  pairing_keeps_heading(points, point.value)
}

// Of the cycles that one point closes, the first is lesser than the others.
proof fn closing_goes_outward(open: [Point], point: Point) {
  require has_nothing_to_close(open)

  spec after = closing(open, point.value, :close)
  claim every cycle in after.closed[min(1, after.closed.size)..] {
    is_lesser(after.closed[0], cycle)
  }

  claim if after.closed.size > 0 {
    after.closed[0] == Cycle { start: open[open.size - 2], turn: open[open.size - 1] }
      and closes_last_pair(open, point.value, :close)
  }

  decreases open.size

  if closes_last_pair(open, point.value, :close) {
    closing_goes_outward(open[..open.size - 2], point)
  }
}

// If a cycle's turn closed other cycles, they're nested in it, and one is lesser.
proof fn nested_is_lesser(open: [Point], turn: Point, value: Int) {
  require has_nothing_to_close(open), closes_last_pair(open, turn.value, :close)

  spec after = closing(open, turn.value, :close)
  claim if closes_last_pair(after.open + [turn], value, :close) {
    any cycle in after.closed {
      is_lesser(cycle, Cycle { start: after.open[after.open.size - 1], turn })
    }
  }

  decreases open.size

  rest = open[..open.size - 2]
  if closes_last_pair(rest, turn.value, :close) { nested_is_lesser(rest, turn, value) }
}

spec fn is_least(cycle: Cycle, cycles: [Cycle]) -> Bool {
  cycles.has(cycle) and every other in cycles { not is_lesser(other, cycle) }
}

// If a point closes a least cycle, that's the two points before it.
proof fn least_closes_at_once(points: [Point], point: Point, cycle: Cycle) {
  require zigzags(points + [point]), is_least(cycle, pairing_of(points + [point]).closed)
  require not pairing_of(points).closed.has(cycle)

  spec at_start = pairing_of(points[..max(points.size - 1, 0)])
  claim points.size >= 3
    and points[points.size - 2] == cycle.start
    and points[points.size - 1] == cycle.turn
  claim pairing_of(points).open == at_start.open + [cycle.turn]
    and pairing_of(points).closed == at_start.closed
  claim closes_last_pair(pairing_of(points).open, point.value, :close)

  open = pairing_of(points).open
  one_more_turn(points, point)
  points_leave_nothing_to_close(points)
  closing_goes_outward(open, point)
  closed = closing(open, point.value, :close).closed
  prove cycle == closed[0]

  front = points[..points.size - 1]
  prove points == front + [cycle.turn]
  one_more_turn(front, cycle.turn)
  if closes_last_pair(at_start.open, cycle.turn.value, :close) {
    nested_is_lesser(at_start.open, cycle.turn, point.value)
  }

  prove not closes_last_pair(at_start.open, cycle.turn.value, :close)
}

proof fn skipping_last_cycle(points: [Point], cycle: Cycle, point: Point) {
  spec at_start = pairing_of(points + [cycle.start])
  spec at_turn = pairing_of(points + [cycle.start] + [cycle.turn])
  spec whole = points + [cycle.start] + [cycle.turn] + [point]

  require zigzags(whole), points.size > 0
  require at_turn.open == at_start.open + [cycle.turn], at_turn.closed == at_start.closed
  require closes_last_pair(at_turn.open, point.value, :close)

  claim zigzags(points + [point])
  claim differs_by(pairing_of(whole), pairing_of(points + [point]), [cycle])

  zigzag_grows(points + [cycle.start] + [cycle.turn], point)
  zigzag_grows(points + [cycle.start], cycle.turn)
  zigzag_grows(points, cycle.start)
  zigzag_grows(points, point)
  one_more_turn(points, cycle.start)
  one_more_turn(points + [cycle.start] + [cycle.turn], point)
  prove is_back(cycle, point.value)
  one_more_turn(points, point)
  open = pairing_of(points).open
  closing_in_two_moves(open, cycle.start.value, point.value)
  below = closing(open, cycle.start.value, :close).open
  prove at_turn.open[..at_turn.open.size - 2] == below
  prove closing(at_turn.open, point.value, :close).closed
    == [cycle] + closing(below, point.value, :close).closed
}

// The turning points without the two that come just before the point that closes this cycle.
spec fn without_cycle(points: [Point], cycle: Cycle) -> [Point] {
  last = points.last() else return []
  front = points[..points.size - 1]
  if pairing_of(front).closed.has(cycle) { return without_cycle(front, cycle) + [last] }
  front[..max(front.size - 2, 0)] + [last]
}

proof fn dropping_keeps_order(points: [Point], cycle: Cycle) {
  require is_in_order(points)
  claim is_in_order(without_cycle(points, cycle))
  claim every point in without_cycle(points, cycle) { points.has(point) }

  if points.size > 0 { dropping_keeps_order(points[..points.size - 1], cycle) }
}

proof fn dropping_one_cycle(points: [Point], cycle: Cycle) {
  require zigzags(points), is_least(cycle, pairing_of(points).closed)

  spec rest = without_cycle(points, cycle)
  claim zigzags(rest) and differs_by(pairing_of(points), pairing_of(rest), [cycle])

  (front, point) = (points[..points.size - 1], points[points.size - 1])
  if pairing_of(front).closed.has(cycle) {
    shorter = without_cycle(front, cycle)
    dropping_one_cycle(front, cycle)
    pairing_keeps_heading(front, point.value)
    pairing_keeps_heading(shorter, point.value)
  } else {
    least_closes_at_once(front, point, cycle)
    before = front[..front.size - 2]
    skipping_last_cycle(before, cycle, point)
  }
}

spec fn points_of(cycles: [Cycle]) -> [Point] {
  cycles.flat_map(cycle => [cycle.start, cycle.turn])
}

proof fn times_in_cycles(cycles: [Cycle], point: Point) {
  claim points_of(cycles).count_of(point)
    == cycles.count(cycle => cycle.start == point) + cycles.count(cycle => cycle.turn == point)
}

proof fn reordered_cycles_have_same_points(a: [Cycle], b: [Cycle]) {
  require is_permutation(a, b)
  claim is_permutation(points_of(a), points_of(b))

  prove every point in points_of(a) + points_of(b) {
    points_of(a).count_of(point) == points_of(b).count_of(point)
  } by {
    times_in_cycles(a, point)
  }
}

proof fn closing_keeps_points(open: [Point], value: Int) {
  spec after = closing(open, value, :close)
  claim is_permutation(after.open + points_of(after.closed), open)

  decreases open.size

  if closes_last_pair(open, value, :close) {
    closing_keeps_points(open[..open.size - 2], value)
    prove open == open[..open.size - 2] + [open[open.size - 2], open[open.size - 1]]
  }
}

proof fn pairing_keeps_points(points: [Point]) {
  require zigzags(points)
  claim is_permutation(pairing_of(points).open + points_of(pairing_of(points).closed), points)

  if points.last() is some(point) {
    front = points[..points.size - 1]
    prove points == front + [point]
    pairing_keeps_points(front)
    one_more_turn(front, point)
    closing_keeps_points(pairing_of(front).open, point.value)
  }
}

// `rest` is what's left of the turning points when the least cycles have been dropped.
proof fn dropping_cycles(points: [Point], dropped: [Cycle], kept: [Cycle], rest: [Point]) {
  require zigzags(points), is_in_order(points)
  require is_permutation(dropped + kept, pairing_of(points).closed)
  require dropped.sorted((a, b) => is_lesser(a, b))
  require every a in dropped {
    every b in kept { not is_lesser(b, a) }
  }

  require is_permutation(rest, pairing_of(points).open + points_of(kept))
  require rest.sorted((a, b) => a.at < b.at)
  claim is_in_order(rest)
  claim pairing_of(rest).open == pairing_of(points).open
  claim is_permutation(pairing_of(rest).closed, kept)
  decreases dropped.size

  if dropped.first() is some(cycle) {
    dropping_one_cycle(points, cycle)
    dropping_keeps_order(points, cycle)
    dropping_cycles(without_cycle(points, cycle), dropped[1..], kept, rest)
  } else {
    pairing_keeps_points(points)
    reordered_cycles_have_same_points(kept, pairing_of(points).closed)
    permutation_sorted(rest, points, (a, b) => a.at < b.at)
  }
}
