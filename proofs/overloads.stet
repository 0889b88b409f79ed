// Why a history that has reached Goodman's strength is always refused, and for its highest sample.
//
// That sample's level is among the leftovers, and no cycle's peak is above it.

part of rainflow

proof fn highest_load_is_highest_sample(counted: Count, history: [Int]) {
  require shares_out(counted.cycles, counted.leftovers, history)
  require every sample in history { spans(counted.leftovers, sample) }
  claim every load in counted.loads() { history.has(peak_of(load)) }
  claim every sample in history {
    any load in counted.loads() { peak_of(load) >= sample }
  }

  prove every point in counted.leftovers {
    counted.loads().has(Cycle { start: point, turn: point })
  }
}

// A closed cycle is never the worst load, so the leftovers alone decide whether a count is refused.
proof fn leftovers_have_the_worst_load(counted: Count, history: [Int], curve: Curve) {
  require counted.has_swings_of(history)

  spec open = Count { leftovers: counted.leftovers }
  claim every load in open.loads() { counted.loads().has(load) }
  claim every load in counted.loads() {
    any worse in open.loads() {
      peak_of(load) <= peak_of(worse)
        and (curve.is_broken_by(worse) or curve.corrected_size(load) <= curve.corrected_size(worse))
    }
  }

  one_half_covers_the_cycles(counted, history)
  prove open.half_cycles() == counted.half_cycles()
  prove counted.loads() == counted.cycles + open.loads()
  points = counted.leftovers
  if points.size >= 2 {
    largest = Cycle { start: points[widest(points) - 1], turn: points[widest(points)] }
    prove open.loads().has(largest)
    prove every cycle in counted.cycles {
      curve.is_broken_by(largest) or curve.corrected_size(cycle) <= curve.corrected_size(largest)
    } by {
      correction_grows(curve, cycle, largest)
    }
  }
}

// This law makes the real calls. It speaks only of samples, and not of the swings that they make.
pub proof fn overloads_are_refused(
  history: [Int],
  curve: Curve,
  range_width: BinWidth,
  mean_width: BinWidth,
  max_loss: Share,
  size: PointLimit?,
) {
  claim if count(history).damage(curve) fails ReachesStrength(fault) {
    curve.is_overloaded_by(history) and curve.names_highest_sample(fault, history)
  } else {
    not curve.is_overloaded_by(history)
  }

  claim if count(history).tabulate_damage(curve, range_width, mean_width) fails ReachesStrength(
    fault
  ) {
    curve.is_overloaded_by(history) and curve.names_highest_sample(fault, history)
  } else {
    not curve.is_overloaded_by(history)
  }

  claim if count(history).shorten(curve, max_loss, size) fails ReachesStrength(fault) {
    curve.is_overloaded_by(history) and curve.names_highest_sample(fault, history)
  } else {
    not curve.is_overloaded_by(history)
  }

  highest_load_is_highest_sample(count(history), history)
}

// This law makes the real calls too. A monitor only asks the curve about its leftovers, yet it's
// refused just as the count of all its samples is.
pub proof fn a_monitor_is_refused_as_the_whole_is(monitor: Monitor, history: [Int]) {
  require history == monitor.counter.history

  claim if count(history).damage(monitor.curve) fails ReachesStrength(whole) {
    monitor.damage() fails ReachesStrength(watched) and watched == whole
  }

  claim if count(history).damage(monitor.curve) fails BeyondCurve(whole) {
    monitor.damage() fails BeyondCurve(watched) and watched == whole
  }

  claim if count(history).damage(monitor.curve) succeeds { monitor.damage() succeeds }

  leftovers_have_the_worst_load(count(history), history, monitor.curve)
}
