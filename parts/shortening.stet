// Shortens a history by dropping its least damaging cycles.

part of rainflow

pub type Share = F64 where 0.0 <= it <= 1.0

pub data Shortened {
  // The turning points that were kept, in their original order, to run as a test.
  history: List<Int>,
  // Their cycles and leftovers, with their positions in the original history.
  kept: Count,
  // The other cycles, smallest first.
  dropped: List<Cycle>,
  // The share of the original damage that went with them.
  loss: F64,
}

// The kept points, in the order of their positions, make other swings than the count says, so a
// test of them would do some other damage. The count may mix two histories, or lack its leftovers.
pub data NotOneHistory {}

NotOneHistory is Shown {
  fn text(self) -> Text {
    "these cycles and leftovers don't fit together as one history"
  }
}

// Drops closed cycles, smallest first, until one more would lose over `max_loss` of the damage. It
// keeps the leftovers, and any cycle that's as large as the largest swing.
pub fn Count.shorten(self, curve: Curve, max_loss: Share = 0.01) -> Shortened
    fails ReachesStrength | BeyondCurve | NotOneHistory {
  claim (fails BeyondCurve(_)) == (@largest_swing() > curve.end())

  // The count of a whole history is refused for nothing else, whatever order its cycles are in.
  claim every whole: List<Int> {
    if @has_swings_of(whole) { fails == (@largest_swing() > curve.end()) }
  }

  claim if succeeds {
    is_permutation(result.dropped + result.kept.cycles, @cycles)
      and result.kept.leftovers == @leftovers
      and result.history == result.kept.turning_points().map(point => point.value)
  }

  claim if succeeds {
    result.dropped.sorted((a, b) => size_of(a) < size_of(b))
      and result.kept.cycles.sorted((a, b) => a.start.at < b.start.at)
  }

  // Whoever runs the test gets just the swings that were kept, however this count was put together.
  claim if succeeds {
    is_recount_of(count(result.history), result.kept, result.kept.turning_points())
  }

  // No cycle is dropped while a smaller one is kept.
  claim if succeeds {
    every dropped in result.dropped {
      every kept in result.kept.cycles { size_of(dropped) <= size_of(kept) }
    }
  }

  // Nor while a less damaging one is kept. That's one with a longer life.
  claim if succeeds and curve.has_int_lives() {
    every dropped in result.dropped {
      every kept in result.kept.cycles {
        curve.life(dropped.range()) >= curve.life(kept.range())
          or curve.is_one_slope(size_of(dropped), size_of(kept))
      }
    }
  }

  // Of cycles that are alike, the earliest go first.
  claim if succeeds and @cycles.sorted((a, b) => a.start.at < b.start.at) {
    every dropped in result.dropped {
      every kept in result.kept.cycles {
        if size_of(dropped) == size_of(kept) { dropped.start.at <= kept.start.at }
      }
    }
  }

  // The loss is the dropped cycles' share of the damage, and is no more than was allowed.
  claim if succeeds {
    identical(result.loss, share_of(result.dropped, curve, @damage(curve)))
      and result.loss <= max_loss
  }

  // It drops all that it may: the smallest cycle that's kept would have lost too much.
  claim if succeeds {
    every next in result.kept.cycles {
      if size_of(next) < @largest_swing()
          and every kept in result.kept.cycles { size_of(next) <= size_of(kept) } {
        not (share_of(result.dropped + [next], curve, @damage(curve)) <= max_loss)
      }
    }
  }

  // The largest swing stays. With count's claims, so do the highest and lowest levels.
  claim if succeeds {
    every dropped in result.dropped { size_of(dropped) < @largest_swing() }
  }

  claim if succeeds {
    every point in @leftovers { result.history.has(point.value) }
  }

  // A cycle is always larger than those nested in it, so they go before it does.
  var dropped = @cycles.sorted_by(cycle => cycle.range())
  spec by_size = dropped

  // The sort is stable, so cycles of one size stay in the order of their starts.
  prove if @cycles.sorted((a, b) => a.start.at < b.start.at) {
    by_size.sorted((a, b) => size_of(a) == size_of(b) and a.start.at < b.start.at)
  }

  total = @damage(curve)
  (size, loss) = affordable(dropped, curve, @largest_swing(), total, max_loss)
  kept = in_order(dropped.split_off(size), @leftovers)
  proof smaller_ones_do_less_damage(curve, dropped, kept.cycles)
  proof any_smallest_is_next(by_size, size, kept.cycles, curve, total)

  points = kept.turning_points()
  history = points.map(point => point.value)
  recount = count(history)
  proof recounting_finds_what_was_kept(self, dropped, kept, points, recount)
  if at_own_positions(recount, points) != kept { fail NotOneHistory {} }
  Shortened { history, kept, dropped, loss }
}

// Takes a count of the points' values, whose positions are indexes of the points, and gives each
// point its own position back.
fn at_own_positions(recount: Count, points: [Point]) -> Count {
  proved require shares_out(recount.cycles, recount.leftovers, points.map(point => point.value))
  claim is_recount_of(recount, result, points)

  cycles = recount.cycles.map(cycle => Cycle {
    start: points[cycle.start.at],
    turn: points[cycle.turn.at],
  })

  Count { cycles, leftovers: recount.leftovers.map(point => points[point.at]) }
}

// Returns how many of the cycles can go from the front, and their share of the total damage.
fn affordable(
  cycles: [Cycle],
  curve: Curve,
  largest_swing: u64,
  total: F64,
  max_loss: Share,
) -> (Size, F64) fails BeyondCurve {
  claim if largest_swing <= curve.end() { succeeds }
  claim if succeeds {
    result.0 <= cycles.size and every i in 0..result.0 { size_of(cycles[i]) < largest_swing }
  }

  claim if succeeds {
    identical(result.1, share_of(cycles[..result.0], curve, total)) and result.1 <= max_loss
  }

  claim if succeeds and cycles.get(result.0) is some(next) and size_of(next) < largest_swing {
    not (share_of(cycles[..result.0 + 1], curve, total) <= max_loss)
  }

  var loss = 0.0
  for at, cycle in cycles {
    invariant identical(loss, share_of(cycles[..at], curve, total)) and loss <= max_loss

    if cycle.range() >= largest_swing { return (at, loss) }

    // If no swing does any damage, then none of it can be lost.
    with_cycle = if total == 0.0 { 0.0 } else { loss + 1.0 / curve.life(cycle.range()) / total }
    if not (with_cycle <= max_loss) { return (at, loss) }
    loss = with_cycle
  }

  (cycles.size, loss)
}
