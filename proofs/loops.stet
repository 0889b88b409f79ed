// Why each cycle is a closed loop in the history, and why no two cross.
//
// Between two neighboring open points, the history keeps between their levels. Whatever has closed
// there is over by the second of them. Both facts survive when a pair is taken off the end.

part of rainflow

// The open points are samples before position `now`, and each swing between them is unbroken.
spec fn are_swings(open: [Point], history: [Int], now: Int) -> Bool {
  is_in_order(open)
    and (every point in open { point.at < now and is_sample_of(point, history) })
    and every i in 1..open.size {
      stays_between(history, open[i - 1].at, open[i].at, open[i - 1].value, open[i].value)
    }
}

// The cycles have all ended by position `now`, and have no open point inside them.
spec fn are_loops(closed: [Cycle], open: [Point], history: [Int], now: Int) -> Bool {
  (every cycle in closed {
    is_closed_in(cycle, history)
      and rides_on_a_swing(cycle, history)
      and end_of(cycle, history) <= now
  })
    and (every cycle in closed {
      every point in open { is_outside(point, cycle, history) }
    })
    and are_nested_or_apart(closed, history)
}

// Since the last open point, the history has gone no further than `reach`, and that closed nothing.
spec fn has_reached(open: [Point], reach: Int, history: [Int], now: Int) -> Bool {
  last = open.last() else return false
  0 <= now < history.size
    and stays_between(history, last.at, now, last.value, reach)
    and min(last.value, history[now]) <= reach <= max(last.value, history[now])
    and not closes_last_pair(open, reach, :close)
}

proof fn last_pair_is_a_loop(open: [Point], reach: Int, history: [Int], now: Int) {
  require are_swings(open, history, now), has_reached(open, reach, history, now)
  require closes_last_pair(open, history[now], :close)

  spec cycle = Cycle { start: open[open.size - 2], turn: open[open.size - 1] }
  claim end_of(cycle, history) == now
  claim is_closed_in(cycle, history) and rides_on_a_swing(cycle, history)
  claim stays_between(
    history,
    open[open.size - 3].at,
    now,
    open[open.size - 3].value,
    cycle.start.value,
  )

  before = open[open.size - 3]
  prove stays_between(history, before.at, cycle.start.at, before.value, cycle.start.value)
  prove stays_between(history, cycle.start.at, cycle.turn.at, cycle.start.value, cycle.turn.value)
  prove every at in cycle.turn.at..now { not is_back(cycle, history[at]) }
  prove is_back(cycle, history[cycle.turn.at..][now - cycle.turn.at])
  prove end_of(cycle, history) == now
  prove history[before.at] == before.value
}

proof fn one_more_loop(closed: [Cycle], open: [Point], history: [Int], now: Int) {
  require open.size >= 2, is_in_order(open), are_loops(closed, open, history, now)

  spec cycle = Cycle { start: open[open.size - 2], turn: open[open.size - 1] }
  claim if is_closed_in(cycle, history)
      and rides_on_a_swing(cycle, history)
      and end_of(cycle, history) == now {
    are_loops(closed + [cycle], open[..open.size - 2], history, now)
  }

  prove every other in closed {
    is_outside(cycle.start, other, history) and is_outside(cycle.turn, other, history)
  }
}

proof fn closing_makes_loops(open: [Point], closed: [Cycle], reach: Int, history: [Int], now: Int) {
  require are_swings(open, history, now), has_nothing_to_close(open)
  require are_loops(closed, open, history, now), has_reached(open, reach, history, now)

  spec after = closing(open, history[now], :close)
  claim are_loops(closed + after.closed, after.open, history, now)
  claim are_swings(after.open, history, now)
  claim after.open.last() is some(last)
    and stays_between(history, last.at, now, last.value, history[now])

  decreases open.size

  if closes_last_pair(open, history[now], :close) {
    cycle = Cycle { start: open[open.size - 2], turn: open[open.size - 1] }
    rest = open[..open.size - 2]
    last_pair_is_a_loop(open, reach, history, now)
    one_more_loop(closed, open, history, now)
    prove not closes_last_pair(rest, cycle.start.value, :close)
    closing_makes_loops(rest, closed + [cycle], cycle.start.value, history, now)
    prove closed + after.closed == closed + [cycle] + closing(rest, history[now], :close).closed
  }
}

// All that holds of the pairing when it has taken the samples before position `now`.
spec fn is_traced(pairing: Pairing, history: [Int], now: Int) -> Bool {
  last = pairing.open.last() else return now == 0 and pairing.closed.size == 0
  are_swings(pairing.open, history, now)
    and are_loops(pairing.closed, pairing.open, history, now)
    and stays_between(history, last.at, now, last.value, last.value)
}

proof fn point_makes_loops(open: [Point], closed: [Cycle], point: Point, history: [Int]) {
  require is_sample_of(point, history), has_nothing_to_close(open)
  require is_traced(Pairing { open, closed }, history, point.at)

  spec after = after_point(open, point, :close)
  claim is_traced(
    Pairing { open: after.open, closed: closed + after.closed },
    history,
    point.at + 1,
  )

  if open.size > 0 and not stays_at(open, point.value) {
    rest = without_passed(open, point.value)
    reach = open[open.size - 1].value
    prove has_reached(rest, reach, history, point.at)
    closing_makes_loops(rest, closed, reach, history, point.at)
    prove are_swings(after.open, history, point.at + 1)
    prove are_loops(closed + after.closed, after.open, history, point.at + 1)
  }
}

proof fn pairing_makes_loops(history: [Int], now: Int) {
  require 0 <= now <= history.size <= 1 << 56
  claim is_traced(paired(history[..now]), history, now)
  decreases now

  if now > 0 {
    before = paired(history[..now - 1])
    pairing_makes_loops(history, now - 1)
    points_leave_nothing_to_close(numbered(history[..now - 1], 0))
    prove history[..now][..now - 1] == history[..now - 1]
    point_makes_loops(before.open, before.closed, point_at(now - 1, history[now - 1]), history)
  }
}
