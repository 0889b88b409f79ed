// Why following a history one sample at a time finds just its turning points.

part of rainflow

spec fn turns(history: [Int]) -> [Point] {
  value = history.last() else return []
  before = turns(history[..history.size - 1])
  if stays_at(before, value) { return before }
  without_passed(before, value) + [point_at(history.size - 1, value)]
}

// The last turning point begins the history's final flat stretch, and the one before it shows which
// way the history came there.
spec fn ends_like(points: [Point], history: [Int]) -> Bool {
  if history.size == 0 or points.size == 0 { return history.size == 0 and points.size == 0 }
  last = points[points.size - 1]
  if last.at >= history.size
      or not (every at in last.at..history.size { history[at] == last.value }) {
    return false
  }

  if points.size == 1 { return last.at == 0 }
  before = points[points.size - 2].value
  last.at > 0
    and ((before < last.value and history[last.at - 1] < last.value)
      or (before > last.value and history[last.at - 1] > last.value))
}

proof fn turns_follow(history: [Int]) {
  require history.size <= 1 << 56
  claim ends_like(turns(history), history)
  claim is_in_order(turns(history))
  claim every point in turns(history) { is_sample_of(point, history) }

  if history.size > 0 { turns_follow(history[..history.size - 1]) }
}

proof fn turn_is_found(history: [Int], at: Int) {
  require history.size <= 1 << 56
  claim times_at(turns(history), at) == if is_turning_point(history, at) { 1 } else { 0 }

  if history.size > 0 {
    earlier = history[..history.size - 1]
    turn_is_found(earlier, at)
    turns_follow(earlier)
    if earlier.size > 0 {
      last = turns(earlier)[turns(earlier).size - 1]
      if at < last.at {
        // A new sample changes nothing before the last turning point.
        prove is_turning_point(history, at) == is_turning_point(earlier, at)
      } else {
        // Only the start of the last flat stretch can stop being a turning point.
        prove is_turning_point(earlier, at) == (at == last.at)
      }
    }
  }
}
