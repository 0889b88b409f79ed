// The helpers that several files' tests use to look at the package's answers.

import rainflow {
  BeyondCurve, Count, DoesNotFit, Monitor, NotOneHistory, ReachesStrength, Shortened,
}
import ./fixtures { values }
import ./model { Answer }

// Counts the shortened history as whoever ran the test would, and returns that count. It has just
// the kept cycles, all the half cycles, and the recording's extremes.
pub fn checked_recount(short: Shortened, history: [Int]) -> Count {
  recount = model.count(short.history)
  expect values(recount.cycles) == values(short.kept.cycles)
  expect values(model.half_cycles(recount)) == values(model.half_cycles(model.count(history)))
  expect short.history.min() == history.min() and short.history.max() == history.max()
  expect recount.largest_swing() == (history.max() else 0) - (history.min() else 0)
  recount
}

// Why a curve refused this call, in the model's terms, or none if it didn't.
pub fn refusal_of<R>(
  call: fn() -> R fails ReachesStrength | BeyondCurve | DoesNotFit | NotOneHistory,
) -> Answer? {
  _ = call() catch failure {
    return match failure {
      ReachesStrength(fault) => :broken(fault)
      BeyondCurve(beyond) => :beyond(beyond)
      DoesNotFit(_) | NotOneHistory(_) => none
    }
  }

  none
}

pub fn answer_of(monitor: Monitor) -> Answer {
  refusal_of(() => monitor.damage()) else :damage(monitor.damage())
}
