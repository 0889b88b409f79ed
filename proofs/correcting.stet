// Why a swing that's higher or wider never has a smaller corrected range.
//
// Either correction can be written in terms of the peak and the range, and grows with both. Raising
// a swing or widening it lowers neither.

part of rainflow

// With a margin of 2 * (strength - peak), Goodman's range is the least that's no smaller than the
// true one, or than 2 * strength * range / (margin + range).
spec fn is_enough(corrected: Int, range: Int, peak: Int, strength: Int) -> Bool {
  corrected >= range and corrected * (2 * (strength - peak) + range) >= 2 * strength * range
}

proof fn goodman_is_least(swing: Cycle, strength: Int, other: Int) {
  require peak_of(swing) < strength, strength >= 1
  claim is_enough(goodman_size(swing, strength), size_of(swing), peak_of(swing), strength)
  claim if is_enough(other, size_of(swing), peak_of(swing), strength) {
    goodman_size(swing, strength) <= other
  }
}

proof fn enough_for_less(corrected: Int, a: Cycle, b: Cycle, strength: Int) {
  require peak_of(a) <= peak_of(b) < strength, size_of(a) <= size_of(b), strength >= 1
  require is_enough(corrected, size_of(b), peak_of(b), strength)
  claim is_enough(corrected, size_of(a), peak_of(a), strength)
}

proof fn correction_grows(curve: Curve, a: Cycle, b: Cycle) {
  claim if peak_of(a) <= peak_of(b) and size_of(a) <= size_of(b) and not curve.is_broken_by(b) {
    curve.corrected_size(a) <= curve.corrected_size(b)
  }

  // SWT's is the root of their product, which needs no steps.
  if peak_of(a) <= peak_of(b) and size_of(a) <= size_of(b) and not curve.is_broken_by(b) {
    if curve.correction is :goodman(strength) {
      enough_for_less(goodman_size(b, strength), a, b, strength)
      goodman_is_least(a, strength, goodman_size(b, strength))
    }
  }
}
