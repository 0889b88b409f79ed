// The terms that the package's claims are written in. None of this is compiled. The terms for
// damage take a curve's end and its lives as given, and the rest call none of the package's code.

part of rainflow

// The first sample is a turning point. So is one that the history rose to and doesn't next rise
// from, or fell to and doesn't next fall from.
pub spec fn is_turning_point(history: [Int], at: Int) -> Bool {
  if not (0 <= at < history.size) { return false }
  if at == 0 { return true }
  next = history[at..].first_where(value => value != history[at]) else history[at]
  (history[at - 1] < history[at] and next <= history[at])
    or (history[at - 1] > history[at] and next >= history[at])
}

pub spec fn is_sample_of(point: Point, history: [Int]) -> Bool {
  point.at < history.size and history[point.at] == point.value
}

pub spec fn is_in_order(points: [Point]) -> Bool {
  every j in 0..points.size {
    every i in 0..j { points[i].at < points[j].at }
  }
}

pub spec fn times_at(points: [Point], at: Int) -> Int { points.count(point => point.at == at) }

// The number of times that a count uses the sample at this position.
pub spec fn uses_of(cycles: [Cycle], leftovers: [Point], at: Int) -> Int {
  cycles.count(cycle => cycle.start.at == at)
    + cycles.count(cycle => cycle.turn.at == at)
    + times_at(leftovers, at)
}

// Each turning point is in exactly one cycle or in the leftovers, and they hold nothing else.
pub spec fn shares_out(cycles: [Cycle], leftovers: [Point], history: [Int]) -> Bool {
  (every at in 0..history.size {
    uses_of(cycles, leftovers, at) == if is_turning_point(history, at) { 1 } else { 0 }
  })
    and (every cycle in cycles {
      is_sample_of(cycle.start, history) and is_sample_of(cycle.turn, history)
    })
    and (every point in leftovers { is_sample_of(point, history) })
}

pub spec fn gap(a: Point, b: Point) -> Int { max(a.value - b.value, b.value - a.value) }

// No swing is left that has one at least as large on each side, and so should have closed.
pub spec fn has_nothing_to_close(points: [Point]) -> Bool {
  every i in 3..points.size {
    gap(points[i - 2], points[i - 1])
      > min(gap(points[i - 3], points[i - 2]), gap(points[i - 1], points[i]))
  }
}

// One of the points is at least as high as this value, and one is at least as low.
pub spec fn spans(points: [Point], value: Int) -> Bool {
  (any point in points { point.value >= value }) and (any point in points { point.value <= value })
}

pub spec fn size_of(cycle: Cycle) -> Int { gap(cycle.start, cycle.turn) }

// From one position up to another, the history keeps between two levels.
pub spec fn stays_between(history: [Int], from: Int, to: Int, a: Int, b: Int) -> Bool {
  0 <= from <= to <= history.size and every at in from..to { min(a, b) <= history[at] <= max(a, b) }
}

// This value is back at the level of the cycle's start, or beyond it.
pub spec fn is_back(cycle: Cycle, value: Int) -> Bool {
  cycle.turn.value < cycle.start.value <= value or cycle.turn.value > cycle.start.value >= value
}

// The first position after the cycle's turn where the history is back, or its size if it never is.
pub spec fn end_of(cycle: Cycle, history: [Int]) -> Int {
  if cycle.turn.at >= history.size { return history.size }
  steps =
    history[cycle.turn.at..].find_where(value => is_back(cycle, value)) else return history.size
  cycle.turn.at + steps
}

// The history goes from the cycle's start to its turn and comes back, and meanwhile passes neither.
pub spec fn is_closed_in(cycle: Cycle, history: [Int]) -> Bool {
  end = end_of(cycle, history)
  cycle.start.at < cycle.turn.at < end < history.size
    and stays_between(history, cycle.start.at, end, cycle.start.value, cycle.turn.value)
}

// The history came to the cycle's start in one swing, from the level of its turn or beyond.
pub spec fn rides_on_a_swing(cycle: Cycle, history: [Int]) -> Bool {
  (start, turn) = (cycle.start.value, cycle.turn.value)
  any from in 0..min(cycle.start.at, history.size) {
    (history[from] <= turn < start or history[from] >= turn > start)
      and stays_between(history, from, cycle.start.at, history[from], start)
  }
}

// The point comes before the cycle starts, or once it has ended.
pub spec fn is_outside(point: Point, cycle: Cycle, history: [Int]) -> Bool {
  point.at < cycle.start.at or end_of(cycle, history) <= point.at
}

// One cycle starts and ends on another's way out to its turn, or else on its way back.
pub spec fn is_nested_in(inner: Cycle, outer: Cycle, history: [Int]) -> Bool {
  (outer.start.at < inner.start.at and end_of(inner, history) <= outer.turn.at)
    or (outer.turn.at < inner.start.at and end_of(inner, history) <= end_of(outer, history))
}

// A cycle that starts during another is nested in it, so no two cross.
pub spec fn are_nested_or_apart(cycles: [Cycle], history: [Int]) -> Bool {
  every outer in cycles {
    every inner in cycles {
      inner == outer
        or is_outside(inner.start, outer, history)
        or is_nested_in(inner, outer, history)
    }
  }
}

// The bin begins at multiples of the widths, and covers the swing's range and its exact mean.
pub spec fn falls_in(swing: Cycle, bin: Bin, range_width: BinWidth, mean_width: BinWidth) -> Bool {
  bin.range % range_width == 0
    and bin.mean % mean_width == 0
    and bin.range <= size_of(swing) < bin.range + range_width
    and 2 * bin.mean <= swing.start.value + swing.turn.value < 2 * (bin.mean + mean_width)
}

// The points make a curve: two of them differ, none has a range or life of 0, no range has two
// lives, and life never rises with range.
pub spec fn makes_a_curve(points: [CurvePoint]) -> Bool {
  (any a in points {
    any b in points { a != b }
  })
    and (every a in points { a.range > 0 and a.life > 0 })
    and every a in points {
      every b in points {
        if a.range <= b.range { a.life >= b.life }
      }
    }
}

pub spec fn has_sound_strength(correction: Correction) -> Bool {
  if correction is :goodman(strength) { strength >= 1 } else { true }
}

// The points or the correction really have this fault, at the range that it names.
pub spec fn has_fault(points: [CurvePoint], correction: Correction, fault: CurveError) -> Bool {
  match fault {
    :too_few_points => every a in points {
      every b in points { a == b }
    }
    :zero_range => any a in points { a.range == 0 }
    :zero_life(range) => any a in points { a.range == range and a.life == 0 }
    :two_lives(range) => any a in points {
      any b in points { a.range == range and b.range == range and a.life != b.life }
    }
    :life_rises(range) => any a in points {
      any b in points { a.range < range and b.range == range and a.life < b.life }
    }
    :strength_below_one => not has_sound_strength(correction)
  }
}

// A swing of this range is nothing at all, or is below the curve's fatigue limit.
pub spec fn Curve.is_harmless(self, range: Int) -> Bool {
  range == 0 or (@small_swings is :harmless and every point in @points { range < point.range })
}

// The prover can't tell how a larger number converts to a float, so claims that compare lives stop
// here.
pub spec fn Curve.has_int_lives(self) -> Bool {
  every point in @points { point.life < 1 << 63 }
}

// Two different ranges are inside one falling line of the curve, or on its extension to small
// swings. Their lives are then in the order that `exp` gives them, which the prover can't follow.
pub spec fn Curve.is_one_slope(self, smaller: Int, larger: Int) -> Bool {
  smaller < larger
    and ((@small_swings is :extended and larger < @points[0].range) or any i in 1..@points.size {
      @points[i - 1].range < smaller
        and larger < @points[i].range
        and @points[i - 1].life > @points[i].life
    })
}

// The number of cycles of this size that a part lasts for, or 0 if they're beyond the curve.
pub spec fn Curve.life_at(self, size: Int) -> F64 {
  if not (0 <= size <= @end()) { return 0.0 }
  @life(u64(size)) catch _ { 0.0 }
}

pub spec fn peak_of(swing: Cycle) -> Int { max(swing.start.value, swing.turn.value) }

// A load that's held at each point, as a swing of no range. That does no damage, but its peak can
// still break the part.
pub spec fn held(points: [Point]) -> [Cycle] {
  points.map(point => Cycle { start: point, turn: point })
}

// All that a count puts a part through, any of which can get it refused. The leftovers are here as
// held loads too, since a history that never moves has no half cycle, and may still be too high.
pub spec fn Count.loads(self) -> [Cycle] { @cycles + @half_cycles() + held(@leftovers) }

pub spec fn Curve.is_broken_by(self, swing: Cycle) -> Bool {
  @correction is :goodman(strength) and peak_of(swing) >= strength
}

// For a mean above zero, range / (1 - mean / strength), rounded up.
pub spec fn goodman_size(swing: Cycle, strength: Int) -> Int {
  twice_mean = swing.start.value + swing.turn.value
  if not (0 < twice_mean < 2 * strength) { return size_of(swing) }
  (size_of(swing) * 2 * strength).ceil_div(2 * strength - twice_mean)
}

// `root` is the least whole number whose square is at least `square`.
pub spec fn is_root_up(root: Int, square: Int) -> Bool {
  root >= 0 and root * root >= square and (root == 0 or (root - 1) * (root - 1) < square)
}

pub spec fn root_up(square: Int) -> Int {
  claim is_root_up(result, square)
  decreases square

  if square <= 0 { return 0 }
  root = root_up(square - 1)
  if root * root >= square { root } else { root + 1 }
}

// For a peak above zero, the square root of 2 * peak * range, rounded up.
pub spec fn swt_size(swing: Cycle) -> Int {
  if peak_of(swing) > 0 { root_up(2 * peak_of(swing) * size_of(swing)) } else { 0 }
}

pub spec fn Curve.corrected_size(self, swing: Cycle) -> Int {
  match @correction {
    :uncorrected => size_of(swing)
    :goodman(strength) => goodman_size(swing, strength)
    :swt => swt_size(swing)
  }
}

// The curve gives a life for this swing.
pub spec fn Curve.covers(self, swing: Cycle) -> Bool {
  not @is_broken_by(swing) and @corrected_size(swing) <= @end()
}

pub spec fn Curve.covers_all(self, swings: [Cycle]) -> Bool {
  every swing in swings { @covers(swing) }
}

// The failure names the curve's strength, and the highest peak, which reaches it.
pub spec fn Curve.names_highest_peak(self, fault: ReachesStrength, swings: [Cycle]) -> Bool {
  @correction == :goodman(fault.strength)
    and fault.peak >= fault.strength
    and (any swing in swings { peak_of(swing) == fault.peak })
    and every swing in swings { peak_of(swing) <= fault.peak }
}

// No swing breaks the part. The failure names the curve's end, and the largest corrected range,
// which is beyond it.
pub spec fn Curve.names_largest_range(self, beyond: BeyondCurve, swings: [Cycle]) -> Bool {
  beyond.curve_end == @end()
    and beyond.range > beyond.curve_end
    and (any swing in swings { @corrected_size(swing) == beyond.range })
    and every swing in swings {
      not @is_broken_by(swing) and @corrected_size(swing) <= beyond.range
    }
}

// Miner's rule for the swings whose corrected size is below `limit`: for each size from the
// smallest up, the number of swings of that size over the life there.
pub spec fn damage_below(limit: Int, swings: [Cycle], curve: Curve) -> F64 {
  require swings.size <= 1 << 56
  decreases limit

  if limit <= 0 { return 0.0 }
  smaller = damage_below(limit - 1, swings, curve)
  alike = swings.count(swing => curve.corrected_size(swing) == limit - 1)
  if alike == 0 { smaller } else { smaller + F64(alike) / curve.life_at(limit - 1) }
}

// Miner's rule for the swings that fall in a bin, added up in their order.
pub spec fn damage_in(
  bin: Bin,
  swings: [Cycle],
  curve: Curve,
  range_width: BinWidth,
  mean_width: BinWidth,
) -> F64 {
  last = swings.last() else return 0.0
  earlier = damage_in(bin, swings[..swings.size - 1], curve, range_width, mean_width)
  if not falls_in(last, bin, range_width, mean_width) { return earlier }
  earlier + 1.0 / curve.life_at(curve.corrected_size(last))
}

// The share of a total damage that these cycles do, added up in their order. It's at most 1.
pub spec fn share_of(cycles: [Cycle], curve: Curve, total: F64) -> F64 {
  last = cycles.last() else return 0.0
  if total == 0.0 { return 0.0 }
  earlier = share_of(cycles[..cycles.size - 1], curve, total)
  (earlier + 1.0 / curve.life_at(curve.corrected_size(last)) / total).min_ignoring_nan(1.0)
}

// How many cycles can go from the front, before one would lose too much.
pub spec fn most_to_go(queue: [Cycle], curve: Curve, total: F64, max_loss: F64) -> Int {
  claim 0 <= result <= queue.size

  if queue.is_empty() { return 0 }
  earlier = most_to_go(queue[..queue.size - 1], curve, total, max_loss)
  may_go = share_of(queue, curve, total) <= max_loss
  if earlier == queue.size - 1 and may_go { queue.size } else { earlier }
}

// The number of points that are left when all that may go have gone from the front of the queue.
pub spec fn Count.fewest_points(
  self,
  queue: [Cycle],
  curve: Curve,
  total: F64,
  max_loss: F64,
) -> Int {
  @leftovers.size + 2 * (@cycles.size - most_to_go(queue, curve, total, max_loss))
}

// Shortening goes by corrected range, and then by true range.
pub spec fn Curve.goes_before(self, a: Cycle, b: Cycle) -> Bool {
  @corrected_size(a) < @corrected_size(b)
    or (@corrected_size(a) == @corrected_size(b) and size_of(a) < size_of(b))
}

// Swing a has at least the life of b, or else it has the smaller corrected range on one slope.
pub spec fn Curve.lasts_as_long(self, a: Cycle, b: Cycle) -> Bool {
  @life_at(@corrected_size(a)) >= @life_at(@corrected_size(b))
    or @is_one_slope(@corrected_size(a), @corrected_size(b))
}

// A point of the shortened history, at the position that it came from.
pub spec fn put_back(point: Point, kept: [Point]) -> Point {
  Point { at: kept.get(point.at)?.at else 0, value: point.value }
}

pub spec fn points_put_back(points: [Point], kept: [Point]) -> [Point] {
  points.map(point => put_back(point, kept))
}

pub spec fn cycles_put_back(cycles: [Cycle], kept: [Point]) -> [Cycle] {
  cycles.map(cycle => Cycle {
    start: put_back(cycle.start, kept),
    turn: put_back(cycle.turn, kept),
  })
}

// A count of these points' values has the kept cycles and leftovers, made of the same points.
pub spec fn is_recount_of(recount: Count, kept: Count, points: [Point]) -> Bool {
  cycles_put_back(recount.cycles, points) == kept.cycles
    and points_put_back(recount.leftovers, points) == kept.leftovers
}

// Each cycle is either kept or dropped, and the history is the kept cycles' points and all the
// leftovers, in order.
pub spec fn Shortened.is_made_from(self, counted: Count) -> Bool {
  is_permutation(@dropped + @kept.cycles, counted.cycles)
    and @kept.cycles.sorted((a, b) => a.start.at < b.start.at)
    and @kept.leftovers == counted.leftovers
    and @history == @kept.turning_points().map(point => point.value)
}

// With count's claims, this keeps the highest and lowest levels too.
pub spec fn Shortened.keeps_largest_swing_of(self, counted: Count) -> Bool {
  @kept.largest_swing() == counted.largest_swing()
    and every point in counted.leftovers { @history.has(point.value) }
}

// The dropped cycles are listed in order, and no kept one should have gone sooner.
pub spec fn Curve.drops_in_order(self, dropped: [Cycle], kept: [Cycle]) -> Bool {
  dropped.sorted((a, b) => @goes_before(a, b)) and every gone in dropped {
    every stays in kept { not @goes_before(stays, gone) }
  }
}

// No kept cycle is less damaging than a dropped one, which would take a longer life.
pub spec fn Curve.drops_longest_lives(self, dropped: [Cycle], kept: [Cycle]) -> Bool {
  every gone in dropped {
    every stays in kept { @lasts_as_long(gone, stays) }
  }
}

// Of cycles that are alike, the earliest are dropped, and are listed first.
pub spec fn Curve.drops_earliest(self, dropped: [Cycle], kept: [Cycle]) -> Bool {
  dropped.sorted((a, b) => not @goes_before(b, a) and a.start.at < b.start.at)
    and every gone in dropped {
      every stays in kept { @goes_before(gone, stays) or gone.start.at <= stays.start.at }
    }
}

// The loss is the dropped cycles' share of the damage, and is no more than was allowed.
pub spec fn Shortened.loses_at_most(self, max_loss: F64, curve: Curve, total: F64) -> Bool {
  identical(@loss, share_of(@dropped, curve, total)) and @loss <= max_loss
}

// The history fits, and there's no room in it for a cycle that was dropped.
pub spec fn Shortened.just_fits(self, room: Int) -> Bool {
  @history.size <= room and (@dropped.is_empty() or @history.size + 2 > room)
}

// Whichever cycle was next to go would have lost too much.
pub spec fn Shortened.can_drop_no_more(self, max_loss: F64, curve: Curve, total: F64) -> Bool {
  every next in @kept.cycles {
    if every other in @kept.cycles { not curve.goes_before(other, next) } {
      not (share_of(@dropped + [next], curve, total) <= max_loss)
    }
  }
}
