// Why each cycle is a closed loop in the history, and why no two cross.
//
// Between two neighboring open points, the history keeps between their levels. Whatever has closed
// there is over by the second of them. Both facts survive when a pair is taken off the end.

part of rainflow

// The open points are samples before position `now`, and each swing between them is unbroken.
spec fn are_swings(open: [Point], history: [Int], now: Int) -> Bool {
  is_in_order(open)
    and (every point in open { point.at < now and is_sample_of(point, history) })
    and every i in 1..open.size {
      stays_between(history, open[i - 1].at, open[i].at, open[i - 1].value, open[i].value)
    }
}

// The cycles have all ended by position `now`, and have no open point inside them.
spec fn are_loops(closed: [Cycle], open: [Point], history: [Int], now: Int) -> Bool {
  (every cycle in closed {
    is_closed_in(cycle, history)
      and rides_on_a_swing(cycle, history)
      and end_of(cycle, history) <= now
  })
    and (every cycle in closed {
      every point in open { is_outside(point, cycle, history) }
    })
    and are_nested_or_apart(closed, history)
}

// Since the last open point, the history has gone no further than `reach`, and that closed nothing.
spec fn has_reached(open: [Point], reach: Int, history: [Int], now: Int) -> Bool {
  last = open.last() else return false
  0 <= now < history.size
    and stays_between(history, last.at, now, last.value, reach)
    and min(last.value, history[now]) <= reach <= max(last.value, history[now])
    and not closes_last_pair(open, reach, :close)
}

proof fn closing_makes_loops(open: [Point], closed: [Cycle], reach: Int, history: [Int], now: Int) {
  require are_swings(open, history, now), has_nothing_to_close(open)
  require are_loops(closed, open, history, now), has_reached(open, reach, history, now)

  spec after = closing(open, history[now], :close)
  claim are_loops(closed + after.closed, after.open, history, now)
  claim are_swings(after.open, history, now)
  claim after.open.last() is some(last)
    and stays_between(history, last.at, now, last.value, history[now])

  decreases open.size

  if closes_last_pair(open, history[now], :close) {
    cycle = Cycle { start: open[open.size - 2], turn: open[open.size - 1] }
    rest = open[..open.size - 2]

    // No earlier sample was back at the cycle's start, or that one would have closed it.
    prove end_of(cycle, history) == now
    closing_makes_loops(rest, closed + [cycle], cycle.start.value, history, now)
  }
}

// All that holds of the pairing when it has taken the samples before position `now`.
spec fn is_traced(pairing: Pairing, history: [Int], now: Int) -> Bool {
  last = pairing.open.last() else return now == 0 and pairing.closed.size == 0
  are_swings(pairing.open, history, now)
    and are_loops(pairing.closed, pairing.open, history, now)
    and stays_between(history, last.at, now, last.value, last.value)
}

proof fn point_makes_loops(open: [Point], closed: [Cycle], point: Point, history: [Int]) {
  require is_sample_of(point, history), has_nothing_to_close(open)
  require is_traced(Pairing { open, closed }, history, point.at)

  spec after = after_point(open, point, :close)
  claim is_traced(
    Pairing { open: after.open, closed: closed + after.closed },
    history,
    point.at + 1,
  )

  if open.size > 0 and not stays_at(open, point.value) {
    rest = without_passed(open, point.value)
    reach = open[open.size - 1].value
    closing_makes_loops(rest, closed, reach, history, point.at)
  }
}

proof fn pairing_makes_loops(history: [Int], now: Int) {
  require 0 <= now <= history.size <= 1 << 56
  claim is_traced(paired(history[..now]), history, now)
  decreases now

  if now > 0 {
    before = paired(history[..now - 1])
    pairing_makes_loops(history, now - 1)
    points_leave_nothing_to_close(numbered(history[..now - 1], 0))
    point_makes_loops(before.open, before.closed, point_at(now - 1, history[now - 1]), history)
  }
}
