// Terms for what shortening keeps, the order that cycles go in, and what it loses. They take a
// count's `turning_points` and `largest_swing` as given.

part of rainflow

// What it keeps.

// Each cycle is either kept or dropped, and the history is the kept cycles' points and all the
// leftovers, in order.
pub spec fn Shortened.is_made_from(self, counted: Count) -> Bool {
  is_permutation(@dropped + @kept.cycles, counted.cycles)
    and @kept.cycles.sorted((a, b) => a.start.at < b.start.at)
    and @kept.leftovers == counted.leftovers
    and @history == @kept.turning_points().map(point => point.value)
}

// With count's claims, this keeps the highest and lowest levels too.
pub spec fn Shortened.keeps_largest_swing_of(self, counted: Count) -> Bool {
  @kept.largest_swing() == counted.largest_swing()
    and every point in counted.leftovers { @history.has(point.value) }
}

// A point of the shortened history, at the position that it came from.
pub spec fn put_back(point: Point, kept: [Point]) -> Point {
  Point { at: kept.get(point.at)?.at else 0, value: point.value }
}

pub spec fn points_put_back(points: [Point], kept: [Point]) -> [Point] {
  points.map(point => put_back(point, kept))
}

pub spec fn cycles_put_back(cycles: [Cycle], kept: [Point]) -> [Cycle] {
  cycles.map(cycle => Cycle {
    start: put_back(cycle.start, kept),
    turn: put_back(cycle.turn, kept),
  })
}

// A count of these points' values has the kept cycles and leftovers, made of the same points.
pub spec fn is_recount_of(recount: Count, kept: Count, points: [Point]) -> Bool {
  cycles_put_back(recount.cycles, points) == kept.cycles
    and points_put_back(recount.leftovers, points) == kept.leftovers
}

// The order that cycles go in.

// Shortening goes by corrected range, and then by true range.
pub spec fn Curve.goes_before(self, a: Cycle, b: Cycle) -> Bool {
  @corrected_size(a) < @corrected_size(b)
    or (@corrected_size(a) == @corrected_size(b) and size_of(a) < size_of(b))
}

// Swing a has at least the life of b, or else it has the smaller corrected range on one slope.
pub spec fn Curve.lasts_as_long(self, a: Cycle, b: Cycle) -> Bool {
  @life_at(@corrected_size(a)) >= @life_at(@corrected_size(b))
    or @is_one_slope(@corrected_size(a), @corrected_size(b))
}

// The dropped cycles are listed in order, and no kept one should have gone sooner.
pub spec fn Curve.drops_in_order(self, dropped: [Cycle], kept: [Cycle]) -> Bool {
  dropped.sorted((a, b) => @goes_before(a, b)) and every gone in dropped {
    every stays in kept { not @goes_before(stays, gone) }
  }
}

// No kept cycle is less damaging than a dropped one, which would take a longer life.
pub spec fn Curve.drops_longest_lives(self, dropped: [Cycle], kept: [Cycle]) -> Bool {
  every gone in dropped {
    every stays in kept { @lasts_as_long(gone, stays) }
  }
}

// Of cycles that are alike, the earliest are dropped, and are listed first.
pub spec fn Curve.drops_earliest(self, dropped: [Cycle], kept: [Cycle]) -> Bool {
  dropped.sorted((a, b) => not @goes_before(b, a) and a.start.at < b.start.at)
    and every gone in dropped {
      every stays in kept { @goes_before(gone, stays) or gone.start.at <= stays.start.at }
    }
}

// What it loses, and where it stops.

// The share of a total damage that these cycles do, added up in their order. It's at most 1.
pub spec fn share_of(cycles: [Cycle], curve: Curve, total: F64) -> F64 {
  last = cycles.last() else return 0.0
  if total == 0.0 { return 0.0 }
  earlier = share_of(cycles[..cycles.size - 1], curve, total)
  (earlier + 1.0 / curve.life_at(curve.corrected_size(last)) / total).min_ignoring_nan(1.0)
}

// How many cycles can go from the front, before one would lose too much.
pub spec fn most_to_go(queue: [Cycle], curve: Curve, total: F64, max_loss: F64) -> Int {
  claim 0 <= result <= queue.size

  if queue.is_empty() { return 0 }
  earlier = most_to_go(queue[..queue.size - 1], curve, total, max_loss)
  may_go = share_of(queue, curve, total) <= max_loss
  if earlier == queue.size - 1 and may_go { queue.size } else { earlier }
}

// The number of points that are left when all that may go have gone from the front of the queue.
pub spec fn Count.fewest_points(
  self,
  queue: [Cycle],
  curve: Curve,
  total: F64,
  max_loss: F64,
) -> Int {
  @leftovers.size + 2 * (@cycles.size - most_to_go(queue, curve, total, max_loss))
}

// The loss is the dropped cycles' share of the damage, and is no more than was allowed.
pub spec fn Shortened.loses_at_most(self, max_loss: F64, curve: Curve, total: F64) -> Bool {
  identical(@loss, share_of(@dropped, curve, total)) and @loss <= max_loss
}

// The history fits, and there's no room in it for a cycle that was dropped.
pub spec fn Shortened.just_fits(self, room: Int) -> Bool {
  @history.size <= room and (@dropped.is_empty() or @history.size + 2 > room)
}

// Whichever cycle was next to go would have lost too much.
pub spec fn Shortened.can_drop_no_more(self, max_loss: F64, curve: Curve, total: F64) -> Bool {
  every next in @kept.cycles {
    if every other in @kept.cycles { not curve.goes_before(other, next) } {
      not (share_of(@dropped + [next], curve, total) <= max_loss)
    }
  }
}
