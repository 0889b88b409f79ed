// Why a count is refused for the worst of its history, and why its leftovers are enough to tell.
//
// The highest and lowest samples' levels are among the leftovers, and no cycle goes beyond them.

part of rainflow

proof fn highest_load_is_highest_sample(counted: Count, history: [Int]) {
  require shares_out(counted.cycles, counted.leftovers, history)
  require every sample in history { spans(counted.leftovers, sample) }
  claim every load in counted.loads() { history.has(peak_of(load)) }
  claim every sample in history {
    any load in counted.loads() { peak_of(load) >= sample }
  }
}

// A closed cycle is never the worst load, so the leftovers alone decide whether a count is refused.
proof fn leftovers_have_the_worst_load(counted: Count, history: [Int], curve: Curve) {
  require counted.has_swings_of(history)

  spec open = Count { leftovers: counted.leftovers }
  claim every load in open.loads() { counted.loads().has(load) }
  claim every load in counted.loads() {
    any worse in open.loads() {
      peak_of(load) <= peak_of(worse)
        and (curve.is_broken_by(worse) or curve.corrected_size(load) <= curve.corrected_size(worse))
    }
  }

  one_half_covers_the_cycles(counted, history)
  points = counted.leftovers
  if points.size >= 2 {
    largest = Cycle { start: points[widest(points) - 1], turn: points[widest(points)] }
    prove every cycle in counted.cycles {
      curve.is_broken_by(largest) or curve.corrected_size(cycle) <= curve.corrected_size(largest)
    } by {
      correction_grows(curve, cycle, largest)
    }
  }
}
