// Pairs turning points into closed cycles, by the four-point rainflow rule.

part of rainflow

// A swing between two turning points, of which `start` is the earlier. In a closed cycle, the
// history then returns to the level of `start`.
pub data Cycle { start: Point, turn: Point }

// The size of the swing from valley to peak, which is twice its amplitude. It's a u64 since two
// Ints can be further apart than an Int can say.
pub fn Cycle.range(self) -> u64 {
  claim result == size_of(self)

  distance(@start.value, @turn.value)
}

// The level halfway between valley and peak. It's exact for samples up to 2^52 in size.
pub fn Cycle.mean(self) -> F64 { F64(i128(@start.value) + @turn.value) / 2.0 }

fn distance(a: Int, b: Int) -> u64 { u64(i128(max(a, b)) - min(a, b)) }

// The closed cycles of a history, and the turning points that are in none of them.
pub data Count { cycles: List<Cycle> = [], leftovers: List<Point> = [] }

// Counts a whole history. The cycles are in the order of their starts, so each comes before those
// that are nested in it.
pub fn count(history: [Int]) -> Count {
  claim is_count_of(result.cycles, result.leftovers, history)
  claim shares_out(result.cycles, result.leftovers, history) by {
    count_shares_out(result.cycles, result.leftovers, history)
  }

  claim is_in_order(result.leftovers) and has_nothing_to_close(result.leftovers)

  // The highest and lowest samples are never paired off.
  claim every value in history { spans(result.leftovers, value) }

  // They're neighbors there, so one half cycle goes all the way between them.
  claim result.leftovers.size < 2 or any i in 1..result.leftovers.size {
    stays_between(
      history,
      0,
      history.size,
      result.leftovers[i - 1].value,
      result.leftovers[i].value,
    )
  }

  // Each cycle is really there in the history, and they fit together without crossing.
  claim every cycle in result.cycles {
    is_closed_in(cycle, history) and rides_on_a_swing(cycle, history)
  }

  claim are_nested_or_apart(result.cycles, history)
  claim every cycle in result.cycles {
    every point in result.leftovers { is_outside(point, cycle, history) }
  }

  proof leftovers_are_sound(history)
  proof one_swing_covers_the_history(history)
  proof pairing_makes_loops(history, history.size)
  var leftovers = List<Point>(), cycles = List<Cycle>()
  pair_samples(edit leftovers, edit cycles, history, 0, :close)
  in_order(cycles, leftovers)
}

fn in_order(take cycles: List<Cycle>, take leftovers: List<Point>) -> Count {
  claim is_permutation(result.cycles, cycles) and result.leftovers == leftovers
  claim result.cycles.sorted((a, b) => a.start.at < b.start.at)

  cycles.sort_by_int(cycle => cycle.start.at)
  Count { cycles, leftovers }
}

// The swings from each leftover to the next, which haven't closed.
pub fn Count.half_cycles(self) -> List<Cycle> {
  claim result.size == max(@leftovers.size - 1, 0)
  claim every i, half in result {
    half.start == @leftovers[i] and half.turn == @leftovers[i + 1]
  }

  List.filled_by(max(@leftovers.size - 1, 0), i => Cycle {
    start: @leftovers[i],
    turn: @leftovers[i + 1],
  })
}

// The points of all the cycles and the leftovers, in the order that they came.
pub fn Count.turning_points(self) -> List<Point> {
  claim is_permutation(result, @leftovers + @cycles.flat_map(cycle => [cycle.start, cycle.turn]))
  claim result.sorted((a, b) => a.at < b.at)

  var points = copy @leftovers
  for cycle in @cycles { points.extend([cycle.start, cycle.turn]) }
  points.sort_by_int(point => point.at)
  points
}

// The largest range of any cycle or half cycle, or 0 if there are none.
pub fn Count.largest_swing(self) -> u64 {
  spec swings = @cycles + @half_cycles()
  claim every swing in swings { size_of(swing) <= result }
  claim result == 0 or any swing in swings { size_of(swing) == result }

  max(largest_range(@cycles), largest_range(@half_cycles()))
}

fn largest_range(cycles: [Cycle]) -> u64 {
  claim every cycle in cycles { size_of(cycle) <= result }
  claim result == 0 or any cycle in cycles { size_of(cycle) == result }

  var largest: u64 = 0
  for cycle in cycles { largest = max(largest, cycle.range()) }
  largest
}

// What to do with a swing that turns at the very level of the point before it, as the middle one of
// 0, 9, 0, 9 does. If there's more history in front, such as 20, 0, 9, 0, 9, then the first two
// points may make the cycle instead. So a piece that's counted alone has to keep it open.
type Ties = close | keep_open

// Pairs samples that begin `offset` samples into the history.
fn pair_samples(
  edit open: List<Point>,
  edit closed: List<Cycle>,
  samples: [Int],
  offset: Size,
  ties: Ties,
) {
  require offset + samples.size <= Size.largest()
  spec after = after_points(old open, numbered(samples, offset), ties)
  claim open == after.open and closed == old closed + after.closed

  for at, value in samples {
    pair_point(edit open, edit closed, Point { at: offset + at, value }, ties)
  }
}

// Adds the next point to the open ones, and moves each pair that it closes to the closed cycles.
inline fn pair_point(edit open: List<Point>, edit closed: List<Cycle>, point: Point, ties: Ties) {
  spec after = after_point(old open, point, ties)
  claim open == after.open and closed == old closed + after.closed

  if not make_way(edit open, point.value) { return }
  spec all = closing(open, point.value, ties)
  while open.size >= 3 {
    spec rest = closing(open, point.value, ties)

    invariant rest.open == all.open and closed + rest.closed == old closed + all.closed

    size = open.size
    cycle = Cycle { start: open[size - 2], turn: open[size - 1] }
    if not encloses(open[size - 3].value, cycle, point.value, ties) { break }
    closed.push(cycle)
    open.truncate(size - 2)
  }

  open.push(point)
}

// The four-point rule: a swing is a closed cycle if it lies within the points on each side of it.
fn encloses(before: Int, cycle: Cycle, after: Int, ties: Ties) -> Bool {
  (start, turn) = (cycle.start.value, cycle.turn.value)
  if before == turn and ties is :keep_open { return false }
  before <= turn < start <= after or before >= turn > start >= after
}
