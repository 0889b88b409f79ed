import rainflow { BeyondCurve, Correction, Curve, CurvePoint, ReachesStrength }
import ./model { steel, swing }

const corrections: List<Correction> = [:uncorrected, :goodman(500), :swt]

// With no correction, under Goodman and under SWT.
fn corrected_ranges(from: Int, to: Int) -> List<u64> {
  ranges = corrections.map(correction => steel(correction).corrected_range(swing(from, to)))
  expect ranges == corrections.map(correction => steel(correction).corrected_range(swing(to, from)))
  ranges
}

test corrected_ranges {
  -100, 100 => [200, 200, 200]
  0, 200    => [200, 250, 283]
  300, 400  => [100, 334, 283]
  -150, 50  => [200, 200, 142]
  -300, 0   => [300, 300, 0]
  -99, 100  => [199, 200, 200]
  7, 7      => [0, 0, 0]
}

test "a swing's life is the life at its corrected range, and a plain range isn't corrected" {
  curve = steel(:goodman(500))
  expect curve.swing_life(swing(0, 200)).is_near(64_000.0, 1e-6)
  expect curve.life(200).is_near(125_000.0, 1e-6)
  expect steel(:swt).swing_life(swing(-300, 0)) == F64.infinity()
}

test "the curve's end applies to the corrected range" {
  curve = steel(:swt)
  expect curve.corrected_range(swing(-1500, 100)) == 566
  expect curve.swing_life(swing(-1500, 100)) == curve.life(566)
  expect curve.corrected_range(swing(-100, 700)) == 1059
  expect curve.swing_life(swing(-100, 700)) fails BeyondCurve { range: 1059, curve_end: 1000 }
}

test "under Goodman, a peak may not reach the strength, whatever the mean" {
  curve = steel(:goodman(500))
  expect curve.corrected_range(swing(0, 499)) == 997
  expect curve.corrected_range(swing(-700, 300)) == 1000
  expect curve.corrected_range(swing(0, 500)) fails ReachesStrength { peak: 500, strength: 500 }
  expect curve.swing_life(swing(520, -900)) fails ReachesStrength { peak: 520, strength: 500 }
  expect "{ReachesStrength { peak: 520, strength: 500 }}"
    == "a peak of 520 would break the part, whose strength is 500"
}

test "a strength below 1 is refused" {
  expect steel(:goodman(each(0, -1, Int.min_value()))) fails :strength_below_one
  expect steel(:goodman(1)).corrected_range(swing(-5, 0)) == 5
  expect Curve([], correction: :goodman(0)) fails :too_few_points
}

test "the largest swings are corrected exactly" {
  (low, high) = (Int.min_value(), Int.max_value())
  expect steel(:swt).corrected_range(swing(low, high)) == u64.max_value()
  expect steel(:goodman(high)).corrected_range(swing(0, high - 1)) == u64.max_value() - 4
}

fn check_corrected_range(from: Int, to: Int, correction: Correction) {
  curve = steel(correction)
  if correction is :goodman(strength) and max(from, to) >= strength {
    expect curve.corrected_range(swing(from, to)) fails ReachesStrength { .. }
    return
  }

  expect curve.corrected_range(swing(from, to))
    == model.corrected_range(swing(from, to), correction)
}

type Shift = Int where 0 <= it < 63

// The shift makes a small sample as likely as a large one.
data Sample { digits: Int, shift: Shift }

fn Sample.value(self) -> Int { @digits >> @shift }

test "corrected ranges are the model's, for samples of any size" (samples: [Sample; 3]) {
  levels = samples.map(sample => sample.value()).sorted()
  for correction in [Correction.uncorrected, :goodman(max(levels[2], 1)), :swt] {
    check_corrected_range(levels[0], levels[1], correction)
    check_corrected_range(levels[2], levels[0], correction)
  }
}

test "corrected ranges are the model's at the edges of an Int and of a float's precision" {
  var levels = List<Int>()
  for edge in [1, 1 << 26, 1 << 31, 1 << 53, 1 << 62, Int.max_value() - 1] {
    levels.extend([edge - 1, edge, edge + 1, -edge, -edge - 1, -edge - 2])
  }

  for from in levels {
    for to in levels.filter(level => level >= from) {
      check_corrected_range(from, to, :swt)
      check_corrected_range(from, to, :goodman(Int.max_value()))
      if 0 <= to < Int.max_value() { check_corrected_range(from, to, :goodman(to + 1)) }
    }
  }
}

test "raising or widening a swing never makes it last longer" {
  points = [CurvePoint { range: 5, life: 9000 }, CurvePoint { range: 99, life: 1 }]
  curve = Curve(points, each(:extended, :harmless), each(:uncorrected, :goodman(21), :swt))
  for low in -30..20 {
    for high in low..20 {
      life = curve.swing_life(swing(low, high))
      expect curve.swing_life(swing(low + 1, high + 1)) <= life
      expect curve.swing_life(swing(low, high + 1)) <= life
      expect curve.swing_life(swing(low - 1, high)) <= life
    }
  }
}
