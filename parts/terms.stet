// The terms that the package's claims are written in. None of this is compiled, and it calls none
// of the code that it judges.

part of rainflow

// The first sample is a turning point. So is one that the history rose to and doesn't next rise
// from, or fell to and doesn't next fall from.
pub spec fn is_turning_point(history: [Int], at: Int) -> Bool {
  if not (0 <= at < history.size) { return false }
  if at == 0 { return true }
  next = history[at..].first_where(value => value != history[at]) else history[at]
  (history[at - 1] < history[at] and next <= history[at])
    or (history[at - 1] > history[at] and next >= history[at])
}

pub spec fn is_sample_of(point: Point, history: [Int]) -> Bool {
  point.at < history.size and history[point.at] == point.value
}

pub spec fn is_in_order(points: [Point]) -> Bool {
  every j in 0..points.size {
    every i in 0..j { points[i].at < points[j].at }
  }
}

pub spec fn times_at(points: [Point], at: Int) -> Int { points.count(point => point.at == at) }
