// Shortens a history by dropping its least damaging cycles.

part of rainflow

pub type Share = F64 where 0.0 <= it <= 1.0

// Unlike a Size, this may be as large as any Int.
pub type PointLimit = Int where it >= 0

pub data Shortened {
  // The turning points that were kept, in their original order, to run as a test.
  history: List<Int>,
  // Their cycles and leftovers, with their positions in the original history.
  kept: Count,
  // The other cycles, in the order that they were dropped.
  dropped: List<Cycle>,
  // The share of the original damage that went with them.
  loss: F64,
}

// The kept points, in the order of their positions, make other swings than the count says, so a
// test of them would do some other damage. The count may mix two histories, or lack its leftovers.
pub data NotOneHistory {}

NotOneHistory is Shown {
  fn text(self) -> Text {
    "these cycles and leftovers don't fit together as one history"
  }
}

// When no more cycles may go, the history is down to `fewest_points`, which is still over the size.
// A larger `max_loss` may help, but never removes the leftovers.
pub data DoesNotFit { size: Int, fewest_points: Int }

DoesNotFit is Shown {
  fn text(self) -> Text {
    "the history can only be shortened to a size of {@fewest_points}, and not to {@size}"
  }
}

// Drops closed cycles until one more would lose over `max_loss` of the damage. They go in order of
// corrected range, then of true range, then earliest first. It keeps the leftovers, which have
// the largest swing.
//
// With a `size`, it stops as soon as the history has at most that many points, and fails if it has
// to stop sooner.
pub fn Count.shorten(
  self,
  curve: Curve,
  max_loss: Share = 0.01,
  size: PointLimit? = none,
) -> Shortened fails ReachesStrength | BeyondCurve | DoesNotFit | NotOneHistory {
  // It fails wherever damage does, and in the same way.
  claim (@damage(curve) succeeds) == not (fails ReachesStrength(_) or fails BeyondCurve(_))
  claim if fails ReachesStrength(fault) {
    @damage(curve) fails ReachesStrength(same) and same == fault
  }

  claim if fails BeyondCurve(beyond) { @damage(curve) fails BeyondCurve(same) and same == beyond }

  // A size is refused just when it's below that of the history that comes with no size. If
  // everything may be lost, that's only the leftovers.
  claim if @damage(curve) returns total {
    fewest = @fewest_points(curve.in_dropping_order(@cycles), curve, total, max_loss)
    (if succeeds and size is none { result.history.size == fewest })
      and (fails DoesNotFit(_)) == (size is some(room) and room < fewest)
      and (if fails DoesNotFit(misfit) { size == misfit.size and misfit.fewest_points == fewest })
      and if max_loss == 1.0 { fewest == @leftovers.size }
  }

  // The count of a whole history is refused for nothing else, whatever order its cycles are in.
  claim every whole: List<Int> {
    if @has_swings_of(whole) { never fails NotOneHistory(_) }
  }

  claim if succeeds {
    result.is_made_from(self) and result.keeps_largest_swing_of(self)
  }

  // The least damaging cycles go first, and of those that are alike, the earliest.
  claim if succeeds {
    (dropped, kept) = (result.dropped, result.kept.cycles)
    curve.drops_in_order(dropped, kept)
      and (if curve.has_int_lives() { curve.drops_longest_lives(dropped, kept) })
      and if @cycles.sorted((a, b) => a.start.at < b.start.at) {
        curve.drops_earliest(dropped, kept)
      }
  }

  // Whoever runs the test gets just the swings that were kept, however this count was put together.
  claim if succeeds {
    is_recount_of(count(result.history), result.kept, result.kept.turning_points())
  }

  // It loses no more than was allowed, and stops only for that or because the history fits.
  claim if succeeds {
    result.loses_at_most(max_loss, curve, @damage(curve))
      and if size is some(room) {
        result.just_fits(room)
      } else {
        result.can_drop_no_more(max_loss, curve, @damage(curve))
      }
  }

  total = @damage(curve)
  queue = curve.in_dropping_order(@cycles)
  cut = @choose_cut(queue, curve, total, max_loss, size)
  split = @split(queue, cut.going)
  proof cutting_the_queue(self, curve.in_dropping_order(@cycles), split, curve, total)
  history = @checked_history(split) else fail NotOneHistory {}
  Shortened { history, kept: split.kept, dropped: split.dropped, loss: cut.loss }
}

// A cycle's corrected range is never less than those of the cycles nested in it, and its true range
// is always more, so they go before it does.
fn Curve.in_dropping_order(self, cycles: [Cycle]) -> List<Cycle> {
  proved require @covers_all(cycles)
  claim is_permutation(result, cycles) and result.sorted((a, b) => @goes_before(a, b))

  // The sort is stable, so cycles that are alike stay in the order of their starts.
  claim if cycles.sorted((a, b) => a.start.at < b.start.at) {
    result.sorted((a, b) => not @goes_before(b, a) and a.start.at < b.start.at)
  }

  // One key is faster than two.
  if @correction is :uncorrected { return cycles.sorted_by(cycle => cycle.range()) }
  cycles.sorted_by(cycle => (@corrected(cycle), cycle.range()))
}

// How many cycles go from the front of the queue, and their share of the total damage.
data Cut { going: Size, loss: F64 }

// As many cycles go as the loss allows, but with a size, no more than have to.
inline fn Count.choose_cut(
  self,
  queue: [Cycle],
  curve: Curve,
  total: F64,
  max_loss: Share,
  size: PointLimit?,
) -> Cut fails ReachesStrength | BeyondCurve | DoesNotFit {
  proved require curve.covers_all(queue) and queue.size == @cycles.size

  wanted = if size is some(room) { @cycles_over(room) } else { queue.size }
  proof all_may_go(queue, curve, total, max_loss)
  proof front_goes_alike(queue, wanted, curve, total, max_loss)
  cut = affordable(queue[..wanted], curve, total, max_loss)
  if size is some(room) and @points_after(cut.going) > room {
    fail DoesNotFit { size: room, fewest_points: @points_after(cut.going) }
  }

  cut
}

// The number of points that are left when this many cycles have gone.
fn Count.points_after(self, going: Size) -> Int { @leftovers.size + 2 * (@cycles.size - going) }

// The fewest cycles that have to go for the points to fit, or all of them if that isn't enough.
fn Count.cycles_over(self, room: PointLimit) -> Size {
  claim result <= @cycles.size
  claim result == @cycles.size or @points_after(result) <= room
  claim result == 0 or @points_after(result) + 2 > room

  excess = @points_after(0) - room
  if excess <= 0 { 0 } else { min(excess.ceil_div(2), @cycles.size) }
}

// Cuts off as many of the cycles as can go without losing too much.
fn affordable(cycles: [Cycle], curve: Curve, total: F64, max_loss: Share) -> Cut
    fails ReachesStrength | BeyondCurve {
  claim if curve.covers_all(cycles) { succeeds }
  claim if succeeds { result.going == most_to_go(cycles, curve, total, max_loss) }

  claim if succeeds {
    identical(result.loss, share_of(cycles[..result.going], curve, total))
      and result.loss <= max_loss
  }

  claim if succeeds and result.going < cycles.size {
    not (share_of(cycles[..result.going + 1], curve, total) <= max_loss)
  }

  var loss = 0.0
  for at, cycle in cycles {
    // The loss so far is that of the cycles before this one.
    invariant identical(loss, share_of(cycles[..at], curve, total)) and loss <= max_loss
    invariant most_to_go(cycles[..at], curve, total, max_loss) == at

    proof front_goes_alike(cycles, at + 1, curve, total, max_loss)

    // If no swing does any damage, then none of it can be lost.
    share = if total == 0.0 { 0.0 } else { 1.0 / curve.swing_life(cycle) / total }

    // Rounding can take millions of shares past 1, but no more than all the damage can be lost.
    with_cycle = (loss + share).min_ignoring_nan(1.0)
    if not (with_cycle <= max_loss) { return Cut { going: at, loss } }
    loss = with_cycle
  }

  Cut { going: cycles.size, loss }
}

data Split { dropped: List<Cycle>, kept: Count }

// Drops the first few cycles of the queue, and puts the rest back in the order of their starts.
fn Count.split(self, take queue: List<Cycle>, going: Size) -> Split {
  require going <= queue.size
  claim result.is_cut_from(queue, @leftovers) and result.dropped.size == going

  staying = queue.split_off(going)
  Split { dropped: queue, kept: in_order(staying, @leftovers) }
}

// Returns the values of the kept points, or none if the count isn't that of one history. In one
// history, no cycle is larger than the leftovers' largest swing, and the kept points make just the
// kept swings. Neither implies the other, since a recount can't see what was dropped.
inline fn Count.checked_history(self, split: Split) -> List<Int>? {
  proved require split.is_nested_split_of(self)

  claim if result is some(history) {
    history == split.kept.turning_points().map(point => point.value)
      and is_recount_of(count(history), split.kept, split.kept.turning_points())
      and split.kept.largest_swing() == @largest_swing()
      and every point in @leftovers { history.has(point.value) }
  }

  claim every whole: List<Int> {
    if @has_swings_of(whole) { result is not none }
  }

  proof no_cycle_is_larger_than_the_halves(self)
  if largest_range(split.dropped) > largest_range(@half_cycles()) { return none }
  points = split.kept.turning_points()
  history = points.map(point => point.value)
  recount = count(history)
  proof recounting_finds_what_was_kept(self, split.dropped, split.kept, points, recount)
  if at_own_positions(recount, points) == split.kept { history } else { none }
}

// Takes a count of the points' values, whose positions are indexes of the points, and gives each
// point its own position back.
fn at_own_positions(recount: Count, points: [Point]) -> Count {
  proved require shares_out(recount.cycles, recount.leftovers, points.map(point => point.value))
  claim is_recount_of(recount, result, points)

  cycles = recount.cycles.map(cycle => Cycle {
    start: points[cycle.start.at],
    turn: points[cycle.turn.at],
  })

  Count { cycles, leftovers: recount.leftovers.map(point => points[point.at]) }
}
