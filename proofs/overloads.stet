// Why a history that has reached Goodman's strength is always refused, and for its highest sample.
//
// That sample's level is among the leftovers, and no cycle's peak is above it.

part of rainflow

spec fn Curve.is_overloaded_by(self, history: [Int]) -> Bool {
  @correction is :goodman(strength) and any sample in history { sample >= strength }
}

spec fn Curve.names_highest_sample(self, fault: ReachesStrength, history: [Int]) -> Bool {
  @correction == :goodman(fault.strength)
    and history.has(fault.peak)
    and every sample in history { sample <= fault.peak }
}

// This law makes the real calls. It speaks only of samples, and not of the swings that they make.
pub proof fn overloads_are_refused(
  history: [Int],
  curve: Curve,
  range_width: BinWidth,
  mean_width: BinWidth,
  max_loss: Share,
  size: PointLimit?,
) {
  claim if count(history).damage(curve) fails ReachesStrength(fault) {
    curve.is_overloaded_by(history) and curve.names_highest_sample(fault, history)
  } else {
    not curve.is_overloaded_by(history)
  }

  claim if count(history).tabulate_damage(curve, range_width, mean_width) fails ReachesStrength(
    fault
  ) {
    curve.is_overloaded_by(history) and curve.names_highest_sample(fault, history)
  } else {
    not curve.is_overloaded_by(history)
  }

  claim if count(history).shorten(curve, max_loss, size) fails ReachesStrength(fault) {
    curve.is_overloaded_by(history) and curve.names_highest_sample(fault, history)
  } else {
    not curve.is_overloaded_by(history)
  }
}

// This law makes the real calls too. A monitor only asks the curve about its leftovers, yet it's
// refused just as the count of all its samples is.
pub proof fn a_monitor_is_refused_as_the_whole_is(monitor: Monitor, history: [Int]) {
  require history == monitor.counter.history

  claim if count(history).damage(monitor.curve) fails ReachesStrength(whole) {
    monitor.damage() fails ReachesStrength(watched) and watched == whole
  }

  claim if count(history).damage(monitor.curve) fails BeyondCurve(whole) {
    monitor.damage() fails BeyondCurve(watched) and watched == whole
  }

  claim if count(history).damage(monitor.curve) succeeds { monitor.damage() succeeds }

  counted = count(history)
  one_half_covers_the_cycles(counted, history)
  open = counted.leftovers
  if open.size >= 2 {
    largest = Cycle { start: open[widest(open) - 1], turn: open[widest(open)] }
    prove counted.half_cycles().has(largest)
    prove every cycle in counted.cycles {
      monitor.curve.is_broken_by(largest)
        or monitor.curve.corrected_size(cycle) <= monitor.curve.corrected_size(largest)
    } by {
      correction_grows(monitor.curve, cycle, largest)
    }
  }
}
