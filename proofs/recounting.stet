// Why a count of a shortened history finds just what was kept.
//
// proofs/dropping.stet shows that the kept points pair up as they did. The shortened history is
// those points at new positions, and pairing only looks at their values.

part of rainflow

spec fn is_put_back(there: Pairing, here: Pairing, kept: [Point]) -> Bool {
  there.open == points_put_back(here.open, kept)
    and there.closed == cycles_put_back(here.closed, kept)
}

proof fn closing_put_back(open: [Point], value: Int, kept: [Point]) {
  claim is_put_back(
    closing(points_put_back(open, kept), value, :close),
    closing(open, value, :close),
    kept,
  )
  decreases open.size

  if closes_last_pair(open, value, :close) { closing_put_back(open[..open.size - 2], value, kept) }
}

proof fn one_point_put_back(open: [Point], point: Point, kept: [Point]) {
  claim is_put_back(
    after_point(points_put_back(open, kept), put_back(point, kept), :close),
    after_point(open, point, :close),
    kept,
  )

  prove without_passed(points_put_back(open, kept), point.value)
    == points_put_back(without_passed(open, point.value), kept)

  closing_put_back(without_passed(open, point.value), point.value, kept)
}

proof fn pairing_put_back(points: [Point], kept: [Point]) {
  claim is_put_back(pairing_of(points_put_back(points, kept)), pairing_of(points), kept)

  if points.last() is some(point) {
    front = points[..points.size - 1]
    pairing_put_back(front, kept)
    one_point_put_back(pairing_of(front).open, point, kept)
    prove points_put_back(points, kept) == points_put_back(front, kept) + [put_back(point, kept)]
  }
}

// A count of some points' values pairs them as they'd be paired at their own positions.
proof fn counting_values(points: [Point], cycles: [Cycle], leftovers: [Point], sorted: [Cycle]) {
  spec values = points.map(point => point.value)

  require points.size <= 1 << 56, is_in_order(points), is_count_of(cycles, leftovers, values)
  require is_permutation(pairing_of(points).closed, sorted)
  require sorted.sorted((a, b) => a.start.at < b.start.at)

  claim points_put_back(leftovers, points) == pairing_of(points).open
  claim cycles_put_back(cycles, points) == sorted

  prove points_put_back(numbered(values, 0), points) == points
  pairing_put_back(numbered(values, 0), points)
  pairing_uses_samples(values, :close)
  starts_differ(cycles, values)
  back = cycles_put_back(cycles, points)
  prove is_permutation(back, cycles_put_back(paired(values).closed, points))
  prove every cycle in cycles { cycle.start.at < points.size }
  prove every i in 1..back.size { back[i - 1].start.at < back[i].start.at }
  permutation_sorted(sorted, back, (a, b) => a.start.at < b.start.at)
}

// If a whole history's count loses some cycles, and none before a lesser one, the points that are
// left recount to the rest.
proof fn recounting_finds_what_was_kept(
  counted: Count,
  dropped: [Cycle],
  kept: Count,
  points: [Point],
  recount: Count,
) {
  require kept.leftovers == counted.leftovers, is_permutation(dropped + kept.cycles, counted.cycles)
  require dropped.sorted((a, b) => is_lesser(a, b))
  require kept.cycles.sorted((a, b) => a.start.at < b.start.at)
  require every a in dropped {
    every b in kept.cycles { not is_lesser(b, a) }
  }

  require points.size <= 1 << 56, points.sorted((a, b) => a.at < b.at)
  require is_permutation(points, kept.leftovers + points_of(kept.cycles))
  require is_count_of(recount.cycles, recount.leftovers, points.map(point => point.value))

  claim every history: List<Int> {
    if counted.has_swings_of(history) { is_recount_of(recount, kept, points) }
  } by {
    if counted.has_swings_of(history) {
      turns_follow(history)
      pairing_of_turns(history)
      dropping_cycles(turns(history), dropped, kept.cycles, points)
      counting_values(points, recount.cycles, recount.leftovers, kept.cycles)
    }
  }
}
