// Counts a history that comes in pieces.

part of rainflow

// Counts a history as it arrives, and keeps only the leftovers from one piece to the next. `size`
// is the number of samples so far.
pub type Counter { pub readonly leftovers: List<Point>, pub readonly size: Size }

pub fn Counter.new() -> Counter { Counter { leftovers: [], size: 0 } }

// Counts the next samples, and returns the cycles that they close, in the order that they close.
// Positions are counted from the start of the whole history.
pub fn Counter.add(edit self, samples: [Int]) -> List<Cycle> {
  new_size = total_size(@size, samples.size)
  var closed = List<Cycle>()
  pair_samples(edit @leftovers, edit closed, samples, @size)
  @size = new_size
  closed
}

fn total_size(earlier: Size, later: Size) -> Size {
  Size.of(earlier + later) else panic("a history has at most 2^56 samples")
}
