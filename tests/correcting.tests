// Corrected ranges, and the lives and damage that follow from them.

import rainflow { BeyondCurve, Correction, Count, Curve, CurvePoint, ReachesStrength, count }
import ./fixtures { curve_of, road, steel, swing }
import ./generators { Scaled, Sketch, wide_history_of }
import ./model

const corrections: List<Correction> = [:uncorrected, :goodman(500), :swt]

// With no correction, under Goodman and under SWT.
fn corrected_ranges(from: Int, to: Int) -> List<u64> {
  ranges = corrections.map(correction => steel(correction).corrected_range(swing(from, to)))
  expect ranges == corrections.map(correction => steel(correction).corrected_range(swing(to, from)))
  ranges
}

test corrected_ranges {
  -100, 100 => [200, 200, 200]
  0, 200    => [200, 250, 283]
  300, 400  => [100, 334, 283]
  -150, 50  => [200, 200, 142]
  -300, 0   => [300, 300, 0]
  -99, 100  => [199, 200, 200]
  7, 7      => [0, 0, 0]
}

test "a swing's life is the life at its corrected range, and a plain range isn't corrected" {
  curve = steel(:goodman(500))
  expect curve.swing_life(swing(0, 200)).is_near(64_000.0, 1e-6)
  expect curve.life(200).is_near(125_000.0, 1e-6)
  expect steel(:swt).swing_life(swing(-300, 0)) == F64.infinity()
}

test "the curve's end applies to the corrected range" {
  curve = steel(:swt)
  expect curve.corrected_range(swing(-1500, 100)) == 566
  expect curve.swing_life(swing(-1500, 100)) == curve.life(566)
  expect curve.corrected_range(swing(-100, 700)) == 1059
  expect curve.swing_life(swing(-100, 700)) fails BeyondCurve { range: 1059, curve_end: 1000 }
}

test "a strength below 1 is refused" {
  expect steel(:goodman(each(0, -1, Int.min_value()))) fails :strength_below_one
  expect steel(:goodman(1)).corrected_range(swing(-5, 0)) == 5
  expect Curve([], correction: :goodman(0)) fails :too_few_points
}

test "the largest swings are corrected exactly" {
  (low, high) = (Int.min_value(), Int.max_value())
  expect steel(:swt).corrected_range(swing(low, high)) == u64.max_value()
  expect steel(:goodman(high)).corrected_range(swing(0, high - 1)) == u64.max_value() - 4
}

fn check_corrected_range(from: Int, to: Int, correction: Correction) {
  curve = steel(correction)
  if correction is :goodman(strength) and max(from, to) >= strength {
    expect curve.corrected_range(swing(from, to)) fails ReachesStrength { .. }
    return
  }

  expect curve.corrected_range(swing(from, to))
    == model.corrected_range(swing(from, to), correction)
}

test "corrected ranges are the model's, for samples of any size" (samples: [Scaled; 3]) {
  levels = samples.map(sample => sample.value()).sorted()
  for correction in [Correction.uncorrected, :goodman(max(levels[2], 1)), :swt] {
    check_corrected_range(levels[0], levels[1], correction)
    check_corrected_range(levels[2], levels[0], correction)
  }
}

test "corrected ranges are the model's at the edges of an Int and of a float's precision" {
  var levels = List<Int>()
  for edge in [1, 1 << 26, 1 << 31, 1 << 53, 1 << 62, Int.max_value() - 1] {
    levels.extend([edge - 1, edge, edge + 1, -edge, -edge - 1, -edge - 2])
  }

  for from in levels {
    for to in levels.filter(level => level >= from) {
      check_corrected_range(from, to, :swt)
      check_corrected_range(from, to, :goodman(Int.max_value()))
      if 0 <= to < Int.max_value() { check_corrected_range(from, to, :goodman(to + 1)) }
    }
  }
}

test "raising or widening a swing never makes it last longer" {
  points = [CurvePoint { range: 5, life: 9000 }, CurvePoint { range: 99, life: 1 }]
  curve = Curve(points, each(:extended, :harmless), each(:uncorrected, :goodman(21), :swt))
  for low in -30..20 {
    for high in low..20 {
      life = curve.swing_life(swing(low, high))
      expect curve.swing_life(swing(low + 1, high + 1)) <= life
      expect curve.swing_life(swing(low, high + 1)) <= life
      expect curve.swing_life(swing(low - 1, high)) <= life
    }
  }
}

fn damage(history: [Int], correction: Correction) -> Text {
  count(history).damage(steel(correction)).to_fixed(8)
}

test damage {
  road, :uncorrected         => "0.00031144"
  road, :goodman(500)        => "0.00039909"
  road, :swt                 => "0.00035763"
  [0, 499], :goodman(500)    => "0.00049551"
  [-700, 300], :goodman(500) => "0.00050000"
  [-1500, 100], :swt         => "0.00009066"
}

test "compression does no damage under SWT" {
  expect count([-900, -100, -900, -300, -600, -400, -500, -100]).damage(steel(:swt)) == 0.0
}

test "under SWT, a sensor whose sign is reversed can show no damage" {
  (pushed, pulled) = (count([0, -1_000_000, 0]), count([0, 1_000_000, 0]))
  expect pushed.damage(steel(:swt)) == 0.0
  expect pulled.damage(steel(:swt)) fails BeyondCurve { range: 1_414_214, curve_end: 1000 }
  for counted in [pushed, pulled] {
    expect counted.damage(steel(:uncorrected)) fails BeyondCurve {
      range: 1_000_000,
      curve_end: 1000,
    }
  }
}

test "the fatigue limit applies to the corrected range" {
  points = [CurvePoint { range: 200, life: 125_000 }, CurvePoint { range: 1000, life: 1000 }]
  (plain, goodman) = (Curve(points, :harmless), Curve(points, :harmless, :goodman(500)))
  expect count([300, 400, 300]).damage(plain) == 0.0
  expect count([300, 400, 300]).damage(goodman).to_fixed(8) == "0.00003726"
  expect count([-50, 50, -50]).damage(plain) == 0.0 and count([-50, 50, -50]).damage(goodman) == 0.0
}

test "corrected damage is the model's, in any order" (samples: List<i8>, sketch: Sketch) {
  counted = count(wide_history_of(samples))
  for chart in sketch.corrected_charts(unit: 40, top: 128) {
    total = counted.damage(curve_of(chart))
    expect total.is_near(chart.damage(counted), 1e-12 * total)
    expect Count { ..counted, cycles: counted.cycles.reversed() }.damage(curve_of(chart)) == total
  }
}
