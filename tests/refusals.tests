// When a curve gives no damage: for an overload, which reaches Goodman's strength, and for a swing
// that's beyond the curve's end. Every call that needs damage refuses those in the same way.

import rainflow {
  BeyondCurve, Correction, Count, Curve, CurvePoint, Monitor, ReachesStrength, count,
}
import ./checks { refusal_of }
import ./fixtures { cubic_curve, curve_of, steel, swing, values }
import ./generators { Sketch, wide_history_of }
import ./model { Answer, Chart }

// Damage, its table and shortening all refuse the count, whether or not it fits a size.
fn check_count_refused(counted: Count, curve: Curve, refusal: Answer) {
  expect refusal_of(() => counted.damage(curve)) == refusal
  expect refusal_of(() => counted.tabulate_damage(curve)) == refusal
  expect refusal_of(() => counted.shorten(curve)) == refusal
  for size in [0, 10] {
    expect refusal_of(() => counted.shorten(curve, size: size)) == refusal
  }
}

// The history is refused when it's counted whole, and when a monitor is given it in these pieces.
fn check_pieces_refused(pieces: [List<Int>], curve: Curve, refusal: Answer) {
  check_count_refused(count(pieces.flat_map(piece => piece)), curve, refusal)
  var monitor = Monitor(curve)
  for samples in pieces { _ = monitor.add(samples) }
  expect refusal_of(() => monitor.damage()) == refusal
}

fn check_refused(history: [Int], curve: Curve, refusal: Answer) {
  check_pieces_refused([copy history], curve, refusal)
}

// Overloads, all of a part whose strength is 500.

fn overload(peak: Int) -> Answer { :broken(ReachesStrength { peak, strength: 500 }) }

test "under Goodman, a peak may not reach the strength, whatever the mean" {
  curve = steel(:goodman(500))
  expect curve.corrected_range(swing(0, 499)) == 997
  expect curve.corrected_range(swing(-700, 300)) == 1000
  expect curve.corrected_range(swing(0, 500)) fails ReachesStrength { peak: 500, strength: 500 }
  expect curve.swing_life(swing(520, -900)) fails ReachesStrength { peak: 520, strength: 500 }
  expect "{ReachesStrength { peak: 520, strength: 500 }}"
    == "a peak of 520 would break the part, whose strength is 500"
}

test "a steady overload is refused, even if it's a lone sample" {
  curve = steel(:goodman(500))
  check_refused([600, 601, 600], curve, overload(601))
  check_refused([600, 600, 600], curve, overload(600))
  check_refused([600], curve, overload(600))
  check_refused([500], curve, overload(500))
}

test "a steady load does no damage below the strength, or on a curve that has none" {
  expect count([499, 499]).damage(steel(:goodman(500))) == 0.0
  expect count([499]).tabulate_damage(steel(:goodman(500))).is_empty()
  expect count([-600, -600]).damage(steel(:goodman(500))) == 0.0
  expect count([]).damage(steel(:goodman(500))) == 0.0
  expect count([600, 600, 600]).damage(steel(each(:swt, :uncorrected))) == 0.0
}

test "a history is refused for its highest peak, before any swing that's beyond the curve" {
  curve = steel(:goodman(500))
  check_refused([0, 500], curve, overload(500))
  check_refused([-900, 520, 0, 510], curve, overload(520))
  check_refused([-2000, 0, -3000, 505, 0, 510], curve, overload(510))
  built = Count { cycles: [swing(0, 501), swing(530, 0), swing(0, 502)] }
  check_count_refused(built, curve, overload(530))
}

test "an overload is refused in the piece that has it" {
  curve = steel(:goodman(500))
  check_refused([0, 100, 0, 5000, 0, 100, 0, 100, 0], curve, overload(5000))
  pieces: List<List<Int>> = [[0, 100, 0], [400, 0, 100, 0], [100, 0], [5000, 0, 100, 0]]
  check_pieces_refused(pieces, curve, overload(5000))
}

// Swings that are beyond the curve.

fn beyond(range: u64, curve_end: u64 = 1000) -> Answer { :beyond(BeyondCurve { range, curve_end }) }

test "a history that goes beyond the curve is refused, by its largest swing" {
  curve = Curve([CurvePoint { range: 10, life: 1000 }, CurvePoint { range: 100, life: 1 }])
  expect curve.life(101) fails BeyondCurve { range: 101, curve_end: 100 }
  check_refused([0, 400, 200, 500], curve, beyond(500, curve_end: 100))
  check_refused([0, 1001], cubic_curve(), beyond(1001))
  check_refused([0, 1200], steel(:uncorrected), beyond(1200))
}

test "a refusal names the largest corrected range, which may not be the largest swing's" {
  curve = steel(:swt)
  check_refused([-100, 700], curve, beyond(1059))
  check_refused([-100, 700, -90, 800], curve, beyond(1200))
  built = Count { cycles: [swing(-100, 700), swing(-5000, 1), swing(100, 900)] }
  check_count_refused(built, curve, beyond(1200))
}

fn beyond_curve_message(history: [Int], curve: Curve) -> Text? {
  _ = count(history).damage(curve) catch BeyondCurve(beyond) { return "{beyond}" }
  none
}

test "a refusal doesn't call a corrected range a swing" {
  expect "{BeyondCurve { range: 500, curve_end: 100 }}"
    == "a range of 500, after any correction for the mean, is beyond the curve, which ends at 100"
  expect beyond_curve_message([2000, 2300], steel(:swt))
    == "a range of 1175, after any correction for the mean, is beyond the curve, which ends at 1000"
  expect beyond_curve_message([0, 1200], steel(:uncorrected))
    == "a range of 1200, after any correction for the mean, is beyond the curve, which ends at 1000"
}

test "on any curve, a refusal gives the corrected range and says that it's that" (
  samples: List<i8>,
  sketch: Sketch,
) {
  history = wide_history_of(samples)
  for correction in [Correction.uncorrected, :goodman(128), :swt] {
    chart = Chart { ..sketch.chart(10), correction }
    message = beyond_curve_message(history, curve_of(chart))
    if chart.answer(history) is :beyond(BeyondCurve { range, curve_end }) {
      expect message
        == "a range of {range}, after any correction for the mean, is beyond the curve, which ends at {curve_end}"
    } else {
      expect message is none
    }
  }
}

// Both, as a monitor meets them. monitoring.tests compares all its answers with the model's.

test "a refusal names the worst of the history, and not of the cycles that just closed" {
  check_pieces_refused([[0, 600, 0, 700], [0, 1]], steel(:goodman(500)), overload(700))
  check_refused([0, 1100, 0, 1200], steel(:uncorrected), beyond(1200))
}

test "a monitor that's been refused goes on counting, and its refusal can get worse" {
  var monitor = Monitor(steel(:goodman(500)))
  _ = monitor.add([-700, 400])
  expect monitor.damage() fails BeyondCurve { range: 1100, curve_end: 1000 }
  expect values(monitor.add([300, 600])) == [(400, 300)]
  expect monitor.damage() fails ReachesStrength { peak: 600, strength: 500 }
  expect values(monitor.add([0, 100, 0])) == [(0, 100)]
  expect monitor.damage() fails ReachesStrength { peak: 600, strength: 500 }
}
