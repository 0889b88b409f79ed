// Shortening by the allowed loss. fitting.tests has what a size adds.

import rainflow { Correction, Count, Curve, CurvePoint, NotOneHistory, SmallSwings, count }
import random
import ./checks { checked_recount }
import ./fixtures { cubic_curve, curve_of, laps, road, steel, tied, values }
import ./generators {
  Level, Line, Percent, Sketch, Slope, history_of, small_histories, wide_history_of,
}
import ./model { Chart }

fn shortened(history: [Int], max_loss: F64) -> List<Int> {
  count(history).shorten(cubic_curve(), max_loss).history
}

// Its cycles of 10 and 40 do 0.2% and 11.3% of its damage.
const nested: List<Int> = [0, 30, 70, 30, 60, 50, 100]

test shortened {
  [], 0.01                        => []
  [4, 4], 0.01                    => [4]
  nested, 0.0                     => [0, 70, 30, 60, 50, 100]
  nested, 0.11                    => [0, 70, 30, 100]
  nested, 0.12                    => [0, 100]
  [0, 1, 0, 1, 0, 1, 0, 99], 0.01 => [0, 99]
  [0, 9, 0, 9, 8, 9, 0], 1.0      => [0, 9, 0]
}

test "by default, 99% of the damage is kept" {
  short = count(nested).shorten(cubic_curve())
  expect short.dropped.map(cycle => cycle.range()) == [10]
  expect short.kept.turning_points().map(point => point.at) == [0, 2, 3, 6]
  expect short.loss.is_near(1.0 / 565.0, 1e-15)
}

test "of cycles that are alike, the earliest go first" {
  short = count([0, 6, 5, 8, 7, 10]).shorten(cubic_curve(), 0.003)
  expect short.history == [0, 8, 7, 10]
}

fn curve_with_limit(limit: u64) -> Curve {
  Curve([CurvePoint { range: limit, life: 1000 }, CurvePoint { range: 1000, life: 1 }], :harmless)
}

test "harmless cycles cost nothing to drop" {
  expect count(nested).shorten(curve_with_limit(40), 0.0).history == [0, 70, 30, 100]
}

test "the largest swing stays even if it's harmless" {
  short = count(nested).shorten(curve_with_limit(500), 0.0)
  expect short.history == [0, 100] and short.loss == 0.0
}

test "cycles that tie with the largest swing go earliest first, within the allowed loss" {
  counted = count(laps(5000))
  short = counted.shorten(steel(:uncorrected))
  expect short.dropped == counted.cycles[..49] and short.history == laps(4951)
  expect short.loss.to_fixed(6) == "0.009801"
}

test "a cycle that ties with the largest swing stays if it would lose too much" {
  expect count(tied).shorten(steel(:uncorrected)).history == [0, 400, 0, 400, 0, 400]
}

test "a history that dies away keeps its harmless swings, until they close" {
  points = [CurvePoint { range: 200, life: 125_000 }, CurvePoint { range: 1000, life: 1000 }]
  curve = Curve(points, :harmless)
  dying: List<Int> = [400, -300, 200, -100, 50, -20, 10]
  expect count(dying).shorten(curve, 1.0).history == dying

  short = count(dying + [400]).shorten(curve, 0.0)
  expect short.history == [400, -300, 200, -100, 400] and short.loss == 0.0
}

// Tries the rules on the cubic curve, by its exact damage in whole numbers.
fn check_shortening(history: [Int], max_loss: F64) {
  original = model.count(history)
  short = count(history).shorten(cubic_curve(), max_loss)
  recount = checked_recount(short, history)
  expect original.turning_points() == model.turning_points(history)
  expect (short.kept.cycles + short.dropped).sorted_by(cycle => cycle.start.at) == original.cycles
  expect original.largest_swing() == recount.largest_swing()

  total = F64(model.cubic_damage(original))
  lost = total - F64(model.cubic_damage(recount))
  expect short.loss <= max_loss and (short.loss * total).is_near(lost, 1e-12 * total)
  for cycle in short.kept.cycles {
    expect short.dropped.all(dropped => dropped.range() <= cycle.range())

    // No other cycle could have gone too.
    cost = F64(model.cubic_damage(Count { cycles: [cycle] }))
    expect lost + cost > max_loss * total * (1.0 - 1e-12)
  }
}

test "shortening keeps its rules" (samples: List<i8>, percent: Percent) {
  check_shortening(wide_history_of(samples), F64(percent) / 100.0)
}

test "shortening keeps its rules among ties" (levels: List<Level>, percent: Percent) {
  check_shortening(history_of(levels), F64(percent) / 100.0)
}

test "shortening keeps its rules on every small history" {
  for history in small_histories(4, 7) {
    if count(history).cycles.is_empty() { continue }
    for max_loss in [0.0, 0.07, 0.4, 1.0] { check_shortening(history, max_loss) }
  }
}

// Tries the rules about damage, by what the model says that each swing costs on this curve.
fn check_loss(history: [Int], chart: Chart, max_loss: F64) {
  original = model.count(history)
  short = count(history).shorten(curve_of(chart), max_loss)
  recount = checked_recount(short, history)

  total = chart.damage(original)
  lost = chart.damage(Count { cycles: short.dropped })
  rounding = 1e-12 * total
  expect chart.damage(recount).is_near(total - lost, rounding)
  expect lost <= max_loss * total * (1.0 + 1e-12)
  expect short.loss <= max_loss
  expect short.loss.is_near(if total == 0.0 { 0.0 } else { lost / total }, 1e-12)

  expect short.dropped == chart.dropping_order(original.cycles)[..short.dropped.size]
  costs = short.dropped.map(cycle => chart.cost_of(cycle))
  for cycle in short.kept.cycles {
    cost = chart.cost_of(cycle)
    expect costs.all(dropped => dropped <= cost * (1.0 + 1e-12))

    // No other cycle could have gone too. A harmless one always could.
    expect cost > 0.0 and lost + cost > max_loss * total - rounding
  }
}

test "the least damaging cycles go first on any curve" (
  samples: List<i8>,
  sketch: Sketch,
  percent: Percent,
) {
  check_loss(wide_history_of(samples), sketch.chart(40), F64(percent) / 100.0)
}

test "the least damaging cycles go first when they're right on a curve's points" (
  levels: List<Level>,
  sketch: Sketch,
  percent: Percent,
) {
  check_loss(history_of(levels), sketch.chart(1), F64(percent) / 100.0)
}

test "a history with cycles of every size is shortened on every shape of curve" {
  var rng = random.new(3)
  history = List.filled_by(80, _ => rng.below(15))
  lines = [
    Line { width: 1, slope: each(Slope.all) },
    Line { width: 1, slope: each(Slope.all) },
    Line { width: 1, slope: each(Slope.all) },
  ]

  chart = Sketch { first_range: 2, lines, small_swings: each(SmallSwings.all) }.chart(2)
  for max_loss in [0.0, 0.001, 0.01, 0.1, 0.5, 1.0] { check_loss(history, chart, max_loss) }
}

test "on a level stretch, where cycles cost the same, the smaller goes first" {
  level = Curve([CurvePoint { range: 1, life: 8 }, CurvePoint { range: 1000, life: 8 }])
  expect count(nested).shorten(level, 0.5).history == [0, 70, 30, 100]
}

test "a cycle that costs just what's allowed is dropped" {
  level = Curve([CurvePoint { range: 1, life: 8 }, CurvePoint { range: 1000, life: 8 }])
  counted = count([0, 9, 5, 10, 0])
  expect counted.shorten(level, 0.5).history == [0, 10, 0]
  expect counted.shorten(level, 0.499_999_999).dropped.is_empty()
}

test "cycles without their leftovers aren't made into a weaker test" {
  expect Count { cycles: count(nested).cycles }.shorten(
    cubic_curve(),
    each(0.0, 1.0),
  ) fails NotOneHistory {}
}

test "a cycle that's larger than the leftovers' swings isn't dropped from a test" {
  mixed = Count { cycles: count(nested).cycles, leftovers: count([0, 39]).leftovers }
  expect mixed.shorten(cubic_curve(), 1.0, each(none, 2)) fails NotOneHistory {}
}

fn shortened_road(correction: Correction) -> (List<Int>, Text) {
  short = count(road).shorten(steel(correction))
  (short.history, short.loss.to_fixed(6))
}

test shortened_road {
  :uncorrected  => ([-400, -200, -350, 450], "0.003211")
  :goodman(500) => ([-400, 400, 300, 450], "0.008457")
  :swt          => ([-400, 400, 300, 450], "0.000000")
}

test "of cycles with one corrected range, the inner go first, and the largest swing stays" {
  short = count([-900, -100, -900, -300, -600, -400, -500, -100]).shorten(steel(:swt), 0.0)
  expect short.history == [-900, -100] and short.loss == 0.0
  expect values(short.dropped) == [(-400, -500), (-300, -600), (-100, -900)]
}

test "a range that's beyond the curve is shortened if its corrected range isn't" {
  expect count([-1500, 100, -1400, 100]).shorten(steel(:swt), 1.0).history == [-1500, 100]
}

test "shortening keeps its rules with each correction" (
  samples: List<i8>,
  sketch: Sketch,
  percent: Percent,
) {
  for chart in sketch.corrected_charts(unit: 40, top: 128) {
    check_loss(wide_history_of(samples), chart, F64(percent) / 100.0)
  }
}

test "shortening keeps its rules with each correction among ties" (
  levels: List<Level>,
  sketch: Sketch,
  percent: Percent,
) {
  for chart in sketch.corrected_charts(unit: 1, top: 3) {
    check_loss(history_of(levels), chart, F64(percent) / 100.0)
  }
}

// Rounding up, and SWT's zero, give nested cycles the same corrected range.
test "with a correction, every small history keeps just the cycles that it says" {
  curve = steel(each(:goodman(4), :swt))
  lowest = each(-4, -2, -1)
  for levels in small_histories(5, 6) {
    counted = count(levels.map(level => lowest + level))
    if counted.cycles.size < 2 { continue }
    for max_loss in [0.0, 0.1, 0.4, 1.0] {
      short = counted.shorten(curve, max_loss)
      expect values(model.count(short.history).cycles) == values(short.kept.cycles)
    }
  }
}
