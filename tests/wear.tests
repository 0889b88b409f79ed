// A curve's lives, and damage with no correction.

import rainflow { Count, Curve, CurveError, CurvePoint, SmallSwings, count }
import ./fixtures { astm_history, cubic_curve, curve_of }
import ./generators { Scaled, Sketch, wide_history_of }
import ./model

fn curve_through(points: [(u64, u64)], small_swings: SmallSwings = :extended) -> Curve {
  Curve(points.map(((range, life)) => CurvePoint { range, life }), small_swings)
}

test "life is exact at the points, and a power law between them" {
  curve = curve_through([(10, 1_000_000), (40, 10_000), (400, 10)])
  expect [10, 40, 400].map(range => curve.life(u64(range))) == [1e6, 1e4, 10.0]
  expect curve.life(20).is_near(1e5, 1e-7)
  expect curve.life(80).is_near(1250.0, 1e-9)
}

test "the first line is extended to small swings, unless they're harmless" {
  points: List<(u64, u64)> = [(10, 1000), (100, 1)]
  expect curve_through(points).life(1).is_near(1e6, 1e-6)
  expect curve_through(points).life(0) == F64.infinity()
  expect curve_through(points, :harmless).life(9) == F64.infinity()
  expect curve_through(points, :harmless).life(10) == 1000.0
}

test "points may be repeated or in any order, and life may stay level" {
  curve = curve_through([(100, 5), (10, 1000), (50, 5), (10, 1000)])
  expect curve.life(10) == 1000.0 and curve.life(70) == 5.0
}

test "a curve that makes no sense is refused" {
  expect curve_through([]) fails :too_few_points
  expect curve_through([(5, 9), (5, 9)]) fails :too_few_points
  expect curve_through([(0, 9), (5, 1)]) fails :zero_range
  expect curve_through([(1, 9), (5, 0)]) fails :zero_life(5)
  expect curve_through([(5, 9), (5, 8)]) fails :two_lives(5)
  expect curve_through([(1, 9), (5, 10)]) fails :life_rises(5)
}

test "points that are too close for floats to tell apart still make a line" {
  top = u64.max_value()
  expect curve_through([(top - 2, 100), (top, 1)]).life(top - 1).is_near(10.0, 1e-11)
}

test "lives that are too close for floats to tell apart still make a line" {
  // Life is inversely proportional to range, so at half the range it's twice as long.
  near: u64 = (1 << 60) + 127
  curve = curve_through([(near, near + 2), (near + 2, near)])
  (doubled, squared) = (2.0 * F64(near), F64(near) * F64(near))
  expect curve.life(near / 2).is_near(doubled, 1e-12 * doubled)
  expect curve.life(1).is_near(squared, 1e-12 * squared)
}

type Power = Int where 1 <= it <= 3

// The line from (a^p, b^q) to (b^p, a^q) has a life of just (a * b / x)^q at x^p, so this needs no
// logarithms and subtracts no floats.
test "life follows a known power law, however close or far apart the points are" (
  first: Scaled,
  step: Scaled,
  tried: Scaled,
  p: Power,
  q: Power,
) {
  half: u64 = 1 << (64 / max(Int(p), Int(q)) - 1)
  a = 1 + first.below(half - 1)
  b = a + 1 + step.below(half - 1)
  x = 1 + tried.below(b)
  curve = curve_through([(a.pow(p), b.pow(q)), (b.pow(p), a.pow(q))])
  expected = (F64(a) * F64(b) / F64(x)).powi(q)
  expect curve.life(x.pow(p)).is_near(expected, 1e-12 * expected)
}

test "rounding doesn't make a swing just below a knee more damaging than one beyond it" {
  knee: u64 = 1 << 50
  curve = curve_through([(1, 49), (knee, 1), (4 * knee, 1)])
  expect curve.life(knee - 1) >= curve.life(knee + 1)
}

test "on a curve with knees, life never rises, even by rounding" (sketch: Sketch) {
  curve = curve_of(sketch.chart(40))
  for range in 0..Int(curve.end()) { expect curve.life(u64(range)) >= curve.life(u64(range + 1)) }
}

test "on any curve, a larger swing never lasts longer" (
  ranges: [u64; 3],
  lives: [u64; 3],
  tried: [u64; 2],
  small_swings: SmallSwings,
) {
  (rising, falling) = (ranges.sorted(), lives.sorted().reversed())
  if rising[0] == 0 or falling[2] == 0 or rising[0] == rising[1] or rising[1] == rising[2] {
    return
  }

  curve = curve_through(List.filled_by(3, i => (rising[i], falling[i])), small_swings)
  lives_tried =
    (rising + tried.filter(range => range <= rising[2])).sorted().map(range => curve.life(range))
  for i in 1..lives_tried.size {
    expect lives_tried[i] > 0.0 and lives_tried[i] <= lives_tried[i - 1] * (1.0 + 1e-12)
  }
}

test "the example in ASTM E1049 does the damage that's worked out by hand" {
  // 4^3 + (3^3 + 4^3 + 8^3 + 9^3 + 8^3 + 6^3) / 2
  expect count(astm_history).damage(cubic_curve()).is_near(1094e-9, 1e-18)
}

test "a history that never moves does no damage" {
  expect count([]).damage(cubic_curve()) == 0.0 and count([5, 5]).damage(cubic_curve()) == 0.0
}

test "damage adds up each swing's share, in any order" (samples: List<i8>) {
  counted = count(wide_history_of(samples))
  damage = counted.damage(cubic_curve())
  exact = F64(model.cubic_damage(counted)) / 2e9
  expect damage.is_near(exact, 1e-12 * exact)
  expect Count { ..counted, cycles: counted.cycles.reversed() }.damage(cubic_curve()) == damage
}

test "life is the model's on each line of a curve, and below the first" (sketch: Sketch) {
  chart = sketch.chart(5)
  curve = curve_of(chart)
  for range in 1..=Int(curve.end()) {
    cost = chart.cost(range)
    expect (1.0 / curve.life(u64(range))).is_near(cost, 1e-12 * cost)
  }
}

test "damage is the model's on a curve with knees" (samples: List<i8>, sketch: Sketch) {
  chart = sketch.chart(40)
  counted = count(wide_history_of(samples))
  expected = chart.damage(counted)
  expect counted.damage(curve_of(chart)).is_near(expected, 1e-12 * expected)
}

test "a curve's refusal names the range that's at fault" {
  expect "{CurveError.too_few_points}" == "a curve needs at least two different points"
  expect "{CurveError.zero_range}" == "a curve can't have a point at range 0"
  expect "{CurveError.zero_life(5)}" == "the life at range 5 is 0"
  expect "{CurveError.two_lives(5)}" == "range 5 has two different lives"
  expect "{CurveError.life_rises(5)}" == "the life at range 5 is longer than at a smaller range"
  expect "{CurveError.strength_below_one}" == "a strength has to be at least 1"
}
