// The checks that every shortened history has to pass, with a size or without.

import rainflow { Count, Shortened }
import ./fixtures { values }
import ./model

// Counts the shortened history as whoever ran the test would, and returns that count. It has just
// the kept cycles, all the half cycles, and the recording's extremes.
pub fn checked_recount(short: Shortened, history: [Int]) -> Count {
  recount = model.count(short.history)
  expect values(recount.cycles) == values(short.kept.cycles)
  expect values(model.half_cycles(recount)) == values(model.half_cycles(model.count(history)))
  expect short.history.min() == history.min() and short.history.max() == history.max()
  expect recount.largest_swing() == (history.max() else 0) - (history.min() else 0)
  recount
}
