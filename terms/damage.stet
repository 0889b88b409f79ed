// Terms for adding up damage, in all and in each bin of a table.

part of rainflow

// Miner's rule for the swings whose corrected size is below `limit`: for each size from the
// smallest up, the number of swings of that size over the life there.
pub spec fn damage_below(limit: Int, swings: [Cycle], curve: Curve) -> F64 {
  require swings.size <= 1 << 56
  decreases limit

  if limit <= 0 { return 0.0 }
  smaller = damage_below(limit - 1, swings, curve)
  alike = swings.count(swing => curve.corrected_size(swing) == limit - 1)
  if alike == 0 { smaller } else { smaller + F64(alike) / curve.life_at(limit - 1) }
}

// The bin begins at multiples of the widths, and covers the swing's range and its exact mean.
pub spec fn falls_in(swing: Cycle, bin: Bin, range_width: BinWidth, mean_width: BinWidth) -> Bool {
  bin.range % range_width == 0
    and bin.mean % mean_width == 0
    and bin.range <= size_of(swing) < bin.range + range_width
    and 2 * bin.mean <= swing.start.value + swing.turn.value < 2 * (bin.mean + mean_width)
}

// Miner's rule for the swings that fall in a bin, added up in their order.
pub spec fn damage_in(
  bin: Bin,
  swings: [Cycle],
  curve: Curve,
  range_width: BinWidth,
  mean_width: BinWidth,
) -> F64 {
  last = swings.last() else return 0.0
  earlier = damage_in(bin, swings[..swings.size - 1], curve, range_width, mean_width)
  if not falls_in(last, bin, range_width, mean_width) { return earlier }
  earlier + 1.0 / curve.life_at(curve.corrected_size(last))
}
