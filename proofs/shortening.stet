// Why cutting the queue anywhere drops the least damaging cycles, and how far the loss lets it go.

part of rainflow

// The dropped cycles are the front of the queue, and the kept ones are the rest.
spec fn Split.is_cut_from(self, queue: [Cycle], leftovers: [Point]) -> Bool {
  @dropped.size <= queue.size
    and @dropped == queue[..@dropped.size]
    and is_permutation(@kept.cycles, queue[@dropped.size..])
    and @kept.cycles.sorted((a, b) => a.start.at < b.start.at)
    and @kept.leftovers == leftovers
}

// Each of the count's cycles is kept or dropped, and none goes before one that could be nested in
// it.
spec fn Split.is_nested_split_of(self, counted: Count) -> Bool {
  is_permutation(@dropped + @kept.cycles, counted.cycles)
    and @kept.cycles.sorted((a, b) => a.start.at < b.start.at)
    and @kept.leftovers == counted.leftovers
    and @dropped.sorted((a, b) => is_lesser(a, b))
    and every a in @dropped {
      every b in @kept.cycles { not is_lesser(b, a) }
    }
}

// The order never puts a cycle before one that could be nested in it.
proof fn inner_ones_go_first(curve: Curve, dropped: [Cycle], kept: [Cycle]) {
  require curve.covers_all(dropped), dropped.sorted((a, b) => curve.goes_before(a, b))
  require every a in dropped {
    every b in kept { not curve.goes_before(b, a) }
  }

  claim dropped.sorted((a, b) => is_lesser(a, b))
  claim every a in dropped {
    every b in kept { not is_lesser(b, a) }
  } by {
    correction_grows(curve, b, a)
  }

  prove every i in 0..dropped.size {
    every j in 0..i { not is_lesser(dropped[i], dropped[j]) }
  } by {
    correction_grows(curve, dropped[i], dropped[j])
  }
}

proof fn earlier_ones_do_less_damage(curve: Curve, earlier: [Cycle], later: [Cycle]) {
  claim every a in earlier {
    every b in later {
      if not curve.goes_before(b, a) and curve.covers(b) and curve.has_int_lives() {
        curve.lasts_as_long(a, b)
      }
    }
  } by {
    // The order goes by corrected range first.
    lives_fall(curve, curve.corrected_size(a), curve.corrected_size(b))
  }
}

// The kept cycles that tie for first place cost the same as the one that would have gone next.
proof fn any_first_is_next(queue: [Cycle], size: Int, kept: [Cycle], curve: Curve, total: F64) {
  require 0 <= size <= queue.size, is_permutation(kept, queue[size..])
  require queue.sorted((a, b) => curve.goes_before(a, b))
  claim every next in kept {
    if every other in kept { not curve.goes_before(other, next) } {
      size < queue.size
        and identical(
          share_of(queue[..size] + [next], curve, total),
          share_of(queue[..size + 1], curve, total),
        )
    }
  }
}

// Whether a cycle may go doesn't depend on those behind it.
proof fn front_goes_alike(queue: [Cycle], size: Int, curve: Curve, total: F64, max_loss: F64) {
  require 0 <= size <= queue.size
  claim most_to_go(queue[..size], curve, total, max_loss)
    == min(size, most_to_go(queue, curve, total, max_loss))

  if size < queue.size {
    front_goes_alike(queue[..queue.size - 1], size, curve, total, max_loss)
  }
}

proof fn all_may_go(queue: [Cycle], curve: Curve, total: F64, max_loss: F64) {
  claim if max_loss == 1.0 { most_to_go(queue, curve, total, max_loss) == queue.size }

  if queue.size > 0 { all_may_go(queue[..queue.size - 1], curve, total, max_loss) }
}

// All that `shorten` needs to know of a cut, wherever it falls.
proof fn cutting_the_queue(counted: Count, queue: [Cycle], split: Split, curve: Curve, total: F64) {
  require is_permutation(queue, counted.cycles), curve.covers_all(queue)
  require queue.sorted((a, b) => curve.goes_before(a, b))
  require split.is_cut_from(queue, counted.leftovers)

  spec dropped = split.dropped
  spec kept = split.kept.cycles
  claim split.is_nested_split_of(counted) and curve.drops_in_order(dropped, kept)
  claim if curve.has_int_lives() { curve.drops_longest_lives(dropped, kept) }
  claim if queue.sorted((a, b) => not curve.goes_before(b, a) and a.start.at < b.start.at) {
    curve.drops_earliest(dropped, kept)
  }

  claim every next in kept {
    if every other in kept { not curve.goes_before(other, next) } {
      dropped.size < queue.size
        and identical(
          share_of(dropped + [next], curve, total),
          share_of(queue[..dropped.size + 1], curve, total),
        )
    }
  }

  earlier_ones_do_less_damage(curve, dropped, kept)
  inner_ones_go_first(curve, dropped, kept)
  any_first_is_next(queue, dropped.size, kept, curve, total)
}
