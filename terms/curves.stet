// Terms for a curve's points and lives, and for corrected ranges. They take a curve's `end` and its
// `life` as given.

part of rainflow

// The points make a curve: two of them differ, none has a range or life of 0, no range has two
// lives, and life never rises with range.
pub spec fn makes_a_curve(points: [CurvePoint]) -> Bool {
  (any a in points {
    any b in points { a != b }
  })
    and (every a in points { a.range > 0 and a.life > 0 })
    and every a in points {
      every b in points {
        if a.range <= b.range { a.life >= b.life }
      }
    }
}

pub spec fn has_sound_strength(correction: Correction) -> Bool {
  if correction is :goodman(strength) { strength >= 1 } else { true }
}

// The points or the correction really have this fault, at the range that it names.
pub spec fn has_fault(points: [CurvePoint], correction: Correction, fault: CurveError) -> Bool {
  match fault {
    :too_few_points => every a in points {
      every b in points { a == b }
    }
    :zero_range => any a in points { a.range == 0 }
    :zero_life(range) => any a in points { a.range == range and a.life == 0 }
    :two_lives(range) => any a in points {
      any b in points { a.range == range and b.range == range and a.life != b.life }
    }
    :life_rises(range) => any a in points {
      any b in points { a.range < range and b.range == range and a.life < b.life }
    }
    :strength_below_one => not has_sound_strength(correction)
  }
}

// A swing of this range is nothing at all, or is below the curve's fatigue limit.
pub spec fn Curve.is_harmless(self, range: Int) -> Bool {
  range == 0 or (@small_swings is :harmless and every point in @points { range < point.range })
}

// The prover can't tell how a larger number converts to a float, so claims that compare lives stop
// here.
pub spec fn Curve.has_int_lives(self) -> Bool {
  every point in @points { point.life < 1 << 63 }
}

// Two different ranges are inside one falling line of the curve, or on its extension to small
// swings. Their lives are then in the order that `exp` gives them, which the prover can't follow.
pub spec fn Curve.is_one_slope(self, smaller: Int, larger: Int) -> Bool {
  smaller < larger
    and ((@small_swings is :extended and larger < @points[0].range) or any i in 1..@points.size {
      @points[i - 1].range < smaller
        and larger < @points[i].range
        and @points[i - 1].life > @points[i].life
    })
}

// The number of cycles of this size that a part lasts for, or 0 if they're beyond the curve.
pub spec fn Curve.life_at(self, size: Int) -> F64 {
  if not (0 <= size <= @end()) { return 0.0 }
  @life(u64(size)) catch _ { 0.0 }
}

// For a mean above zero, range / (1 - mean / strength), rounded up.
pub spec fn goodman_size(swing: Cycle, strength: Int) -> Int {
  twice_mean = swing.start.value + swing.turn.value
  if not (0 < twice_mean < 2 * strength) { return size_of(swing) }
  (size_of(swing) * 2 * strength).ceil_div(2 * strength - twice_mean)
}

// `root` is the least whole number whose square is at least `square`.
pub spec fn is_root_up(root: Int, square: Int) -> Bool {
  root >= 0 and root * root >= square and (root == 0 or (root - 1) * (root - 1) < square)
}

pub spec fn root_up(square: Int) -> Int {
  claim is_root_up(result, square)
  decreases square

  if square <= 0 { return 0 }
  root = root_up(square - 1)
  if root * root >= square { root } else { root + 1 }
}

// For a peak above zero, the square root of 2 * peak * range, rounded up.
pub spec fn swt_size(swing: Cycle) -> Int {
  if peak_of(swing) > 0 { root_up(2 * peak_of(swing) * size_of(swing)) } else { 0 }
}

pub spec fn Curve.corrected_size(self, swing: Cycle) -> Int {
  match @correction {
    :uncorrected => size_of(swing)
    :goodman(strength) => goodman_size(swing, strength)
    :swt => swt_size(swing)
  }
}
