// Why a history may be counted in pieces.
//
// A piece that's counted alone leaves out three things: a sample that doesn't move, a sample on the
// way to the next, and a closed cycle. Whatever came before the piece, pairing would have done the
// same with each of those. So pairing only the piece's open points gives all the rest.

part of rainflow

// Pairing `whole` leaves the same points open as `part` does, and closes these extra cycles.
spec fn differs_by(whole: Pairing, part: Pairing, extra: [Cycle]) -> Bool {
  whole.open == part.open and is_permutation(whole.closed, part.closed + extra)
}

proof fn ends_at_last_point(open: [Point], points: [Point]) {
  require points.size > 0
  claim stays_at(after_points(open, points, :close).open, points[points.size - 1].value)
}

// Going part of the way and then the rest closes the same cycles as going straight there.
proof fn closing_in_two_moves(open: [Point], near: Int, far: Int) {
  require open.size > 0
  require open[open.size - 1].value < near <= far or open[open.size - 1].value > near >= far

  spec first = closing(open, near, :close)
  spec second = closing(first.open, far, :close)
  claim closing(open, far, :close).open == second.open
  claim closing(open, far, :close).closed == first.closed + second.closed

  decreases open.size

  if closes_last_pair(open, near, :close) { closing_in_two_moves(open[..open.size - 2], near, far) }
}

proof fn passing_a_point(open: [Point], level: Int, near: Point, far: Point) {
  require stays_at(open, level)
  require level < near.value < far.value or level > near.value > far.value

  spec first = after_point(open, near, :close)
  spec second = after_point(first.open, far, :close)
  claim after_point(open, far, :close).open == second.open
  claim after_point(open, far, :close).closed == first.closed + second.closed

  rest = without_passed(open, near.value)
  closing_takes_pairs(rest, near.value, :close)
  closing_in_two_moves(rest, near.value, far.value)
}

proof fn passing_a_cycle(open: [Point], level: Int, cycle: Cycle, far: Point) {
  require stays_at(open, level)
  require level < cycle.turn.value < cycle.start.value <= far.value
    or level > cycle.turn.value > cycle.start.value >= far.value

  spec first = after_point(open, cycle.start, :close)
  spec second = after_point(first.open, cycle.turn, :close)
  spec third = after_point(second.open, far, :close)
  spec direct = after_point(open, far, :close)
  claim third.open == direct.open
  claim is_permutation(first.closed + second.closed + third.closed, direct.closed + [cycle])

  rest = without_passed(open, cycle.start.value)
  below = closing(rest, cycle.start.value, :close).open
  prove without_passed(open, far.value) == rest
  closing_takes_pairs(rest, cycle.start.value, :close)
  closing_in_two_moves(rest, cycle.start.value, far.value)
  prove first.open == below + [cycle.start]
  prove without_passed(first.open, cycle.turn.value) == first.open
  prove not closes_last_pair(first.open, cycle.turn.value, :close)
  prove second.open == below + [cycle.start, cycle.turn] and second.closed.size == 0
  prove without_passed(second.open, far.value) == second.open
}

proof fn one_more_point(open: [Point], points: [Point], point: Point, ties: Ties) {
  spec before = after_points(open, points, ties)
  spec last = after_point(before.open, point, ties)
  claim after_points(open, points + [point], ties).open == last.open
  claim after_points(open, points + [point], ties).closed == before.closed + last.closed
}

proof fn replaying_without_cycles(earlier: [Point], open: [Point], point: Point) {
  spec alone = closing(open, point.value, :keep_open)
  claim differs_by(
    after_points(earlier, open + [point], :close),
    after_points(earlier, alone.open + [point], :close),
    alone.closed,
  )

  decreases open.size

  if closes_last_pair(open, point.value, :keep_open) {
    rest = open[..open.size - 2]
    cycle = Cycle { start: open[open.size - 2], turn: open[open.size - 1] }
    prove open == rest + [cycle.start] + [cycle.turn]
    replaying_without_cycles(earlier, rest, point)
    ends_at_last_point(earlier, rest)
    passing_a_cycle(
      after_points(earlier, rest, :close).open,
      rest[rest.size - 1].value,
      cycle,
      point,
    )
    one_more_point(earlier, rest, point, :close)
    one_more_point(earlier, rest, cycle.start, :close)
    one_more_point(earlier, rest + [cycle.start], cycle.turn, :close)
    one_more_point(earlier, open, point, :close)
    prove differs_by(
      after_points(earlier, open + [point], :close),
      after_points(earlier, rest + [point], :close),
      [cycle],
    )
  }
}

proof fn replaying_without_passed(earlier: [Point], open: [Point], point: Point) {
  spec whole = after_points(earlier, open + [point], :close)
  spec part = after_points(earlier, without_passed(open, point.value) + [point], :close)
  claim whole.open == part.open and whole.closed == part.closed

  rest = without_passed(open, point.value)
  if rest.size < open.size {
    passed = open[open.size - 1]
    prove open == rest + [passed]
    ends_at_last_point(earlier, rest)
    passing_a_point(
      after_points(earlier, rest, :close).open,
      rest[rest.size - 1].value,
      passed,
      point,
    )
  }
}

proof fn replaying_a_point(earlier: [Point], open: [Point], point: Point) {
  spec alone = after_point(open, point, :keep_open)
  claim differs_by(
    after_points(earlier, open + [point], :close),
    after_points(earlier, alone.open, :close),
    alone.closed,
  )

  if stays_at(open, point.value) {
    // The history is already at this level whatever came earlier, so the point changes nothing.
    ends_at_last_point(earlier, open)
  } else {
    replaying_without_passed(earlier, open, point)
    replaying_without_cycles(earlier, without_passed(open, point.value), point)
  }
}

proof fn replaying_open_points(earlier: [Point], points: [Point]) {
  spec alone = after_points([], points, :keep_open)
  claim differs_by(
    after_points(earlier, points, :close),
    after_points(earlier, alone.open, :close),
    alone.closed,
  )

  if points.last() is some(point) {
    front = points[..points.size - 1]
    open = after_points([], front, :keep_open).open
    replaying_open_points(earlier, front)
    replaying_a_point(earlier, open, point)
    one_more_point(earlier, open, point, :close)
  }
}

spec fn point_moved(point: Point, offset: Int) -> Point { point_at(offset + point.at, point.value) }

spec fn points_moved(points: [Point], offset: Int) -> [Point] {
  points.map(point => point_moved(point, offset))
}

spec fn cycles_moved(cycles: [Cycle], offset: Int) -> [Cycle] {
  cycles.map(cycle => Cycle {
    start: point_moved(cycle.start, offset),
    turn: point_moved(cycle.turn, offset),
  })
}

proof fn closing_ignores_positions(open: [Point], value: Int, offset: Int) {
  spec here = closing(open, value, :keep_open)
  spec there = closing(points_moved(open, offset), value, :keep_open)
  claim there.open == points_moved(here.open, offset)
    and there.closed == cycles_moved(here.closed, offset)

  decreases open.size

  if closes_last_pair(open, value, :keep_open) {
    closing_ignores_positions(open[..open.size - 2], value, offset)
  }
}

proof fn point_ignores_positions(open: [Point], point: Point, offset: Int) {
  spec here = after_point(open, point, :keep_open)
  spec there = after_point(points_moved(open, offset), point_moved(point, offset), :keep_open)
  claim there.open == points_moved(here.open, offset)
    and there.closed == cycles_moved(here.closed, offset)

  prove without_passed(points_moved(open, offset), point.value)
    == points_moved(without_passed(open, point.value), offset)
  closing_ignores_positions(without_passed(open, point.value), point.value, offset)
}

proof fn pairing_ignores_positions(points: [Point], offset: Int) {
  spec here = after_points([], points, :keep_open)
  spec there = after_points([], points_moved(points, offset), :keep_open)
  claim there.open == points_moved(here.open, offset)
    and there.closed == cycles_moved(here.closed, offset)

  if points.last() is some(point) {
    front = points[..points.size - 1]
    pairing_ignores_positions(front, offset)
    point_ignores_positions(after_points([], front, :keep_open).open, point, offset)
    prove points_moved(points, offset) == points_moved(front, offset) + [point_moved(point, offset)]
  }
}

proof fn pairing_in_turn(open: [Point], front: [Point], back: [Point]) {
  spec first = after_points(open, front, :close)
  spec second = after_points(first.open, back, :close)
  claim after_points(open, front + back, :close).open == second.open
  claim after_points(open, front + back, :close).closed == first.closed + second.closed

  if back.last() is some(point) { pairing_in_turn(open, front, back[..back.size - 1]) }
}

proof fn carrying_on(history: [Int], samples: [Int]) {
  spec next = after_points(paired(history).open, numbered(samples, history.size), :close)
  claim paired(history + samples).open == next.open
  claim paired(history + samples).closed == paired(history).closed + next.closed

  pairing_in_turn([], numbered(history, 0), numbered(samples, history.size))
}

proof fn joining_a_piece(history: [Int], samples: [Int]) {
  require samples.size <= 1 << 56

  spec alone = after_points([], numbered(samples, 0), :keep_open)
  spec replay = after_points(paired(history).open, points_moved(alone.open, history.size), :close)
  claim paired(history + samples).open == replay.open
  claim is_permutation(
    paired(history + samples).closed,
    paired(history).closed + cycles_moved(alone.closed, history.size) + replay.closed,
  )

  carrying_on(history, samples)
  prove numbered(samples, history.size) == points_moved(numbered(samples, 0), history.size)
  pairing_ignores_positions(numbered(samples, 0), history.size)
  replaying_open_points(paired(history).open, numbered(samples, history.size))
}

proof fn starts_differ(cycles: [Cycle], history: [Int]) {
  require history.size <= 1 << 56, is_count_of(cycles, paired(history).open, history)
  claim every i in 1..cycles.size { cycles[i - 1].start.at < cycles[i].start.at } by {
    pairing_keeps_uses(history, cycles[i].start.at)
    turn_is_found(history, cycles[i].start.at)
    prove cycles.count(cycle => cycle.start.at == cycles[i].start.at) <= 1
  }
}

// No two cycles start at the same sample, so they have only one order.
proof fn only_one_count(first: [Cycle], second: [Cycle], history: [Int]) {
  require history.size <= 1 << 56
  claim if is_count_of(first, paired(history).open, history)
      and is_count_of(second, paired(history).open, history) {
    first == second
  }

  if is_count_of(second, paired(history).open, history) { starts_differ(second, history) }
}
