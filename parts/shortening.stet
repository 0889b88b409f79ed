// Shortens a history by dropping its least damaging cycles.

part of rainflow

pub type Share = F64 where 0.0 <= it <= 1.0

pub data Shortened {
  // The turning points that were kept, in their original order, to run as a test.
  history: List<Int>,
  // Their cycles and leftovers, with their positions in the original history.
  kept: Count,
  // The other cycles, smallest first.
  dropped: List<Cycle>,
  // The share of the original damage that went with them.
  loss: F64,
}

// Drops closed cycles, smallest first, until one more would lose over `max_loss` of the damage. It
// keeps the leftovers, and any cycle that's as large as the largest swing.
pub fn Count.shorten(self, curve: Curve, max_loss: Share = 0.01) -> Shortened fails BeyondCurve {
  claim fails == (@largest_swing() > curve.end())
  claim if succeeds {
    is_permutation(result.dropped + result.kept.cycles, @cycles)
      and result.kept.leftovers == @leftovers
      and result.history == result.kept.turning_points().map(point => point.value)
  }

  // No cycle is dropped while a smaller one is kept.
  claim if succeeds {
    every dropped in result.dropped {
      every kept in result.kept.cycles { size_of(dropped) <= size_of(kept) }
    }
  }

  // Nor while a less damaging one is kept, which a part would last longer under.
  claim if succeeds and curve.has_int_lives() {
    every dropped in result.dropped {
      every kept in result.kept.cycles {
        curve.life(dropped.range()) >= curve.life(kept.range())
          or curve.is_one_slope(size_of(dropped), size_of(kept))
      }
    }
  }

  // The largest swing stays. With count's claims, so do the highest and lowest levels.
  claim if succeeds {
    every dropped in result.dropped { size_of(dropped) < @largest_swing() }
  }

  claim if succeeds {
    every point in @leftovers { result.history.has(point.value) }
  }

  // A cycle is always larger than those nested in it, so they go before it does.
  var dropped = @cycles.sorted_by(cycle => cycle.range())
  (size, loss) = affordable(dropped, curve, @largest_swing(), @damage(curve), max_loss)
  kept = in_order(dropped.split_off(size), @leftovers)
  prove every gone in dropped {
    every cycle in kept.cycles {
      if curve.has_int_lives() {
        curve.life(gone.range()) >= curve.life(cycle.range())
          or curve.is_one_slope(size_of(gone), size_of(cycle))
      }
    }
  } by {
    life_never_rises(curve, gone.range(), cycle.range())
  }

  Shortened { history: kept.turning_points().map(point => point.value), kept, dropped, loss }
}

// Returns how many of the cycles can go from the front, and their share of the total damage.
fn affordable(
  cycles: [Cycle],
  curve: Curve,
  largest_swing: u64,
  total: F64,
  max_loss: Share,
) -> (Size, F64) fails BeyondCurve {
  claim if largest_swing <= curve.end() { succeeds }
  claim if succeeds {
    result.0 <= cycles.size and every i in 0..result.0 { size_of(cycles[i]) < largest_swing }
  }

  var loss = 0.0
  for at, cycle in cycles {
    if cycle.range() >= largest_swing { return (at, loss) }

    // If no swing does any damage, then none of it can be lost.
    with_cycle = if total == 0.0 { 0.0 } else { loss + 1.0 / curve.life(cycle.range()) / total }
    if with_cycle > max_loss { return (at, loss) }
    loss = with_cycle
  }

  (cycles.size, loss)
}
