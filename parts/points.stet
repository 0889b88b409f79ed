// Finds the places where a history changes direction.

part of rainflow

// One sample of a history, and its position there, counted from 0.
pub data Point { at: Size, value: Int }

// Returns the first sample, each peak and valley, and the last sample. A run of equal samples
// counts as its first.
pub fn turning_points(history: [Int]) -> List<Point> {
  claim is_in_order(result) and every point in result { is_sample_of(point, history) }
  claim every at in 0..history.size {
    times_at(result, at) == if is_turning_point(history, at) { 1 } else { 0 }
  } by {
    turn_is_found(history, at)
  }

  var points = List<Point>()
  for at, value in history {
    invariant points == turns(history[..at])

    if make_way(edit points, value) { points.push(Point { at, value }) }
  }

  points
}

// Prepares the turning points so far for the next sample. The last of them is only provisional, and
// is removed if the history carries on past it. Returns false if the history hasn't moved at all.
fn make_way(edit points: List<Point>, value: Int) -> Bool {
  size = points.size
  if size >= 1 and points[size - 1].value == value { return false }
  if size >= 2 and is_on_the_way(points[size - 2].value, points[size - 1].value, value) {
    points.truncate(size - 1)
  }

  true
}

fn is_on_the_way(before: Int, middle: Int, after: Int) -> Bool {
  before < middle < after or before > middle > after
}
