// Shortens a history by dropping its least damaging cycles.

part of rainflow

pub type Share = F64 where 0.0 <= it <= 1.0

// Unlike a Size, this may be as large as any Int.
pub type PointLimit = Int where it >= 0

pub data Shortened {
  // The turning points that were kept, in their original order, to run as a test.
  history: List<Int>,
  // Their cycles and leftovers, with their positions in the original history.
  kept: Count,
  // The other cycles, in the order that they were dropped.
  dropped: List<Cycle>,
  // The share of the original damage that went with them.
  loss: F64,
}

// The kept points, in the order of their positions, make other swings than the count says, so a
// test of them would do some other damage. The count may mix two histories, or lack its leftovers.
pub data NotOneHistory {}

NotOneHistory is Shown {
  fn text(self) -> Text {
    "these cycles and leftovers don't fit together as one history"
  }
}

// When no more cycles may go, the history is down to `fewest_points`, which is still over the size.
// A larger `max_loss` may help, but never removes the leftovers.
pub data DoesNotFit { size: Int, fewest_points: Int }

DoesNotFit is Shown {
  fn text(self) -> Text {
    "the history can only be shortened to a size of {@fewest_points}, and not to {@size}"
  }
}

// Drops closed cycles until one more would lose over `max_loss` of the damage. They go in order of
// corrected range, then of true range, then earliest first. It keeps the leftovers, which have
// the largest swing.
//
// With a `size`, it stops as soon as the history has at most that many points, and fails if it has
// to stop sooner.
pub fn Count.shorten(
  self,
  curve: Curve,
  max_loss: Share = 0.01,
  size: PointLimit? = none,
) -> Shortened fails ReachesStrength | BeyondCurve | DoesNotFit | NotOneHistory {
  // It fails wherever damage does, and in the same way.
  claim if @damage(curve) fails ReachesStrength(fault) {
    fails ReachesStrength(same) and same == fault
  } else {
    never fails ReachesStrength(_)
  }

  claim if @damage(curve) fails BeyondCurve(beyond) {
    fails BeyondCurve(same) and same == beyond
  } else {
    never fails BeyondCurve(_)
  }

  // A size is refused just when it's below that of the history that comes with no size.
  claim if curve.covers_all(@loads()) {
    queue = curve.in_dropping_order(@cycles)
    fewest =
      @leftovers.size + 2 * (@cycles.size - most_to_go(queue, curve, @damage(curve), max_loss))
    (if succeeds and size is none { result.history.size == fewest })
      and (fails DoesNotFit(_)) == (size is some(room) and room < fewest)
      and if fails DoesNotFit(misfit) { size == misfit.size and misfit.fewest_points == fewest }
  }

  // If everything may be lost, a size is refused just when the leftovers alone are more than it.
  claim if curve.covers_all(@loads()) and max_loss == 1.0 {
    (fails DoesNotFit(_)) == (size is some(room) and room < @leftovers.size)
      and if succeeds and size is none { result.kept.cycles.is_empty() }
  }

  // The count of a whole history is refused for nothing else, whatever order its cycles are in.
  claim every whole: List<Int> {
    if @has_swings_of(whole) {
      (succeeds or fails DoesNotFit(_)) == curve.covers_all(@loads())
    }
  }

  // The history fits, and there's no room in it for a cycle that was dropped.
  claim if succeeds and size is some(room) {
    result.history.size <= room and (result.dropped.is_empty() or result.history.size + 2 > room)
  }

  claim if succeeds {
    is_permutation(result.dropped + result.kept.cycles, @cycles)
      and result.kept.leftovers == @leftovers
      and result.history == result.kept.turning_points().map(point => point.value)
  }

  claim if succeeds {
    result.dropped.sorted((a, b) => curve.goes_before(a, b))
      and result.kept.cycles.sorted((a, b) => a.start.at < b.start.at)
  }

  // Whoever runs the test gets just the swings that were kept, however this count was put together.
  claim if succeeds {
    is_recount_of(count(result.history), result.kept, result.kept.turning_points())
  }

  // No cycle is dropped while one that should go before it is kept.
  claim if succeeds {
    every dropped in result.dropped {
      every kept in result.kept.cycles { not curve.goes_before(kept, dropped) }
    }
  }

  // Nor while a less damaging one is kept. That's one with a longer life.
  claim if succeeds and curve.has_int_lives() {
    every dropped in result.dropped {
      every kept in result.kept.cycles { curve.lasts_as_long(dropped, kept) }
    }
  }

  // Of cycles that are alike, the earliest go first.
  claim if succeeds and @cycles.sorted((a, b) => a.start.at < b.start.at) {
    every dropped in result.dropped {
      every kept in result.kept.cycles {
        curve.goes_before(dropped, kept) or dropped.start.at <= kept.start.at
      }
    } and result.dropped.sorted((a, b) => not curve.goes_before(b, a) and a.start.at < b.start.at)
  }

  // The loss is the dropped cycles' share of the damage, and is no more than was allowed.
  claim if succeeds {
    identical(result.loss, share_of(result.dropped, curve, @damage(curve)))
      and result.loss <= max_loss
  }

  // With no size, it drops all that it may: the cycle that was next to go would have lost too much.
  claim if succeeds and size is none {
    every next in result.kept.cycles {
      if every kept in result.kept.cycles { not curve.goes_before(kept, next) } {
        not (share_of(result.dropped + [next], curve, @damage(curve)) <= max_loss)
      }
    }
  }

  // The largest swing stays. With count's claims, so do the highest and lowest levels.
  claim if succeeds { result.kept.largest_swing() == @largest_swing() }

  claim if succeeds {
    every point in @leftovers { result.history.has(point.value) }
  }

  total = @damage(curve)
  var dropped = curve.in_dropping_order(@cycles)
  spec queue = dropped

  wanted = if size is some(room) { @cycles_over(room) } else { dropped.size }
  (going, loss) = affordable(dropped[..wanted], curve, total, max_loss)
  proof all_may_go(queue, curve, total, max_loss)
  proof front_goes_alike(queue, wanted, curve, total, max_loss)
  if size is some(room) and @points_after(going) > room {
    fail DoesNotFit { size: room, fewest_points: @points_after(going) }
  }

  kept = in_order(dropped.split_off(going), @leftovers)
  proof earlier_ones_do_less_damage(curve, dropped, kept.cycles)
  proof inner_ones_go_first(curve, dropped, kept.cycles)
  prove curve.covers_all(kept.cycles)
  prove every a in dropped {
    every b in kept.cycles { not curve.goes_before(b, a) }
  }

  prove if curve.has_int_lives() {
    every a in dropped {
      every b in kept.cycles { curve.lasts_as_long(a, b) }
    }
  }

  proof any_first_is_next(queue, going, kept.cycles, curve, total)

  // In one history, no cycle is larger than the leftovers' largest swing. If one were, the test
  // would lose it, and the recount below couldn't tell.
  proof no_cycle_is_larger_than_the_halves(self)
  if largest_range(dropped) > largest_range(@half_cycles()) { fail NotOneHistory {} }
  proof largest_swing_stays(self, dropped, kept)

  points = kept.turning_points()
  history = points.map(point => point.value)
  prove every point in @leftovers { points.has(point) }
  prove every point in @leftovers { history.has(point.value) }
  recount = count(history)
  proof recounting_finds_what_was_kept(self, dropped, kept, points, recount)
  if at_own_positions(recount, points) != kept { fail NotOneHistory {} }
  Shortened { history, kept, dropped, loss }
}

// The number of points that are left when this many cycles have gone.
fn Count.points_after(self, dropped: Size) -> Int { @leftovers.size + 2 * (@cycles.size - dropped) }

// The fewest cycles that have to go for the points to fit, or all of them if that isn't enough.
fn Count.cycles_over(self, room: PointLimit) -> Size {
  claim result <= @cycles.size
  claim result == @cycles.size or @points_after(result) <= room
  claim result == 0 or @points_after(result) + 2 > room

  excess = @points_after(0) - room
  if excess <= 0 { 0 } else { min(excess.ceil_div(2), @cycles.size) }
}

// A cycle's corrected range is never less than those of the cycles nested in it, and its true range
// is always more, so they go before it does.
fn Curve.in_dropping_order(self, cycles: [Cycle]) -> List<Cycle> {
  proved require @covers_all(cycles)
  claim is_permutation(result, cycles) and result.sorted((a, b) => @goes_before(a, b))

  // The sort is stable, so cycles that are alike stay in the order of their starts.
  claim if cycles.sorted((a, b) => a.start.at < b.start.at) {
    result.sorted((a, b) => not @goes_before(b, a) and a.start.at < b.start.at)
  }

  // One key is faster than two.
  if @correction is :uncorrected { return cycles.sorted_by(cycle => cycle.range()) }
  cycles.sorted_by(cycle => (@corrected(cycle), cycle.range()))
}

// Takes a count of the points' values, whose positions are indexes of the points, and gives each
// point its own position back.
fn at_own_positions(recount: Count, points: [Point]) -> Count {
  proved require shares_out(recount.cycles, recount.leftovers, points.map(point => point.value))
  claim is_recount_of(recount, result, points)

  cycles = recount.cycles.map(cycle => Cycle {
    start: points[cycle.start.at],
    turn: points[cycle.turn.at],
  })

  Count { cycles, leftovers: recount.leftovers.map(point => points[point.at]) }
}

// Returns how many of the cycles can go from the front, and their share of the total damage.
fn affordable(cycles: [Cycle], curve: Curve, total: F64, max_loss: Share) -> (Size, F64)
    fails ReachesStrength | BeyondCurve {
  claim if curve.covers_all(cycles) { succeeds }
  claim if succeeds { result.0 == most_to_go(cycles, curve, total, max_loss) }

  claim if succeeds {
    identical(result.1, share_of(cycles[..result.0], curve, total)) and result.1 <= max_loss
  }

  claim if succeeds and result.0 < cycles.size {
    not (share_of(cycles[..result.0 + 1], curve, total) <= max_loss)
  }

  var loss = 0.0
  for at, cycle in cycles {
    // The loss so far is that of the cycles before this one.
    invariant identical(loss, share_of(cycles[..at], curve, total)) and loss <= max_loss
    invariant most_to_go(cycles[..at], curve, total, max_loss) == at

    proof front_goes_alike(cycles, at + 1, curve, total, max_loss)

    // If no swing does any damage, then none of it can be lost.
    share = if total == 0.0 { 0.0 } else { 1.0 / curve.swing_life(cycle) / total }

    // Rounding can take millions of shares past 1, but no more than all the damage can be lost.
    with_cycle = (loss + share).min_ignoring_nan(1.0)
    if not (with_cycle <= max_loss) { return (at, loss) }
    loss = with_cycle
  }

  (cycles.size, loss)
}
