// Why a history that has reached Goodman's strength is always refused, and for its highest sample.
//
// That sample's level is among the leftovers, and no cycle's peak is above it.

part of rainflow

spec fn Curve.is_overloaded_by(self, history: [Int]) -> Bool {
  @correction is :goodman(strength) and any sample in history { sample >= strength }
}

spec fn Curve.names_highest_sample(self, fault: ReachesStrength, history: [Int]) -> Bool {
  @correction == :goodman(fault.strength)
    and history.has(fault.peak)
    and every sample in history { sample <= fault.peak }
}

// This law makes the real calls. It speaks only of samples, and not of the swings that they make.
pub proof fn overloads_are_refused(
  history: [Int],
  curve: Curve,
  range_width: BinWidth,
  mean_width: BinWidth,
  max_loss: Share,
  size: PointLimit?,
) {
  claim if count(history).damage(curve) fails ReachesStrength(fault) {
    curve.is_overloaded_by(history) and curve.names_highest_sample(fault, history)
  } else {
    not curve.is_overloaded_by(history)
  }

  claim if count(history).tabulate_damage(curve, range_width, mean_width) fails ReachesStrength(
    fault
  ) {
    curve.is_overloaded_by(history) and curve.names_highest_sample(fault, history)
  } else {
    not curve.is_overloaded_by(history)
  }

  claim if count(history).shorten(curve, max_loss, size) fails ReachesStrength(fault) {
    curve.is_overloaded_by(history) and curve.names_highest_sample(fault, history)
  } else {
    not curve.is_overloaded_by(history)
  }
}
