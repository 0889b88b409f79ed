// A slow, plain version of the package, written from the definitions. It shares only the data
// types, and calls none of the package's functions or methods, so that one slip can't change both.

import big
import rainflow {
  BeyondCurve, Correction, Count, CurvePoint, Cycle, Point, ReachesStrength, SmallSwings,
}

pub fn turning_points(history: [Int]) -> List<Point> {
  var moves = List<Point>(), turns = List<Point>()
  for at, value in history {
    if at == 0 or history[at - 1] != value { moves.push(Point { at, value }) }
  }

  for i, point in moves {
    is_end = i == 0 or i == moves.size - 1
    if is_end or (moves[i - 1].value < point.value) == (moves[i + 1].value < point.value) {
      turns.push(point)
    }
  }

  turns
}

// Keeps taking out the first swing that's no larger than the swings on each side of it.
pub fn count(history: [Int]) -> Count {
  var points = turning_points(history), cycles = List<Cycle>()
  while first_inner_swing(points) is some(i) {
    cycles.push(Cycle { start: points[i], turn: points[i + 1] })
    points.remove_range(i, i + 2)
  }

  Count { cycles: cycles.sorted_by(cycle => cycle.start.at), leftovers: points }
}

fn first_inner_swing(points: [Point]) -> Int? {
  for i in 1..points.size - 2 {
    inner = gap(points[i], points[i + 1])
    if inner <= gap(points[i - 1], points[i]) and inner <= gap(points[i + 1], points[i + 2]) {
      return i
    }
  }

  none
}

pub fn gap(a: Point, b: Point) -> i128 { (i128(a.value) - b.value).abs() }

pub fn range_of(swing: Cycle) -> i128 { gap(swing.start, swing.turn) }

pub fn half_cycles(counted: Count) -> List<Cycle> {
  var halves = List<Cycle>()
  for i in 1..counted.leftovers.size {
    halves.push(Cycle { start: counted.leftovers[i - 1], turn: counted.leftovers[i] })
  }

  halves
}

// The exact damage where life is 10^9 / range^3, times 2 * 10^9. It uses no floats and no chart,
// and is kept apart from `Chart.damage` as a check of its own.
pub fn cubic_damage(counted: Count) -> Int {
  2 * counted.cycles.sum(cycle => Int(range_of(cycle)).pow(3))
    + half_cycles(counted).sum(half => Int(range_of(half)).pow(3))
}

// A curve's points in order, which the model reads for itself.
pub data Chart {
  points: List<CurvePoint>,
  small_swings: SmallSwings,
  correction: Correction = :uncorrected,
}

// The share of a part's life that one cycle of this range uses up.
pub fn Chart.cost(self, range: i128) -> F64 {
  if range == 0 or (range < @points[0].range and @small_swings is :harmless) { return 0.0 }
  var i = 1
  while @points[i].range < range { i += 1 }
  (left, right) = (@points[i - 1], @points[i])
  exponent = (F64(left.life) / F64(right.life)).ln() / (F64(right.range) / F64(left.range)).ln()
  (F64(range) / F64(left.range)).pow(exponent) / F64(left.life)
}

pub fn Chart.cost_of(self, cycle: Cycle) -> F64 { @cost(corrected_range(cycle, @correction)) }

pub fn Chart.damage(self, counted: Count) -> F64 {
  var damage = 0.0
  for cycle in counted.cycles { damage += @cost_of(cycle) }
  for half in half_cycles(counted) { damage += @cost_of(half) / 2.0 }
  damage
}

pub type Answer = damage(F64) | broken(ReachesStrength) | beyond(BeyondCurve)

// The damage of a whole history, or why it's refused.
pub fn Chart.answer(self, history: [Int]) -> Answer {
  if @correction is :goodman(strength) and history.max() is some(peak) and peak >= strength {
    return :broken(ReachesStrength { peak, strength })
  }

  counted = count(history)
  swings = counted.cycles + half_cycles(counted)
  range = u64(swings.map(cycle => corrected_range(cycle, @correction)).max() else 0)
  curve_end = @points[@points.size - 1].range
  if range > curve_end { return :beyond(BeyondCurve { range, curve_end }) }
  :damage(@damage(counted))
}

pub fn Chart.dropping_order(self, cycles: [Cycle]) -> List<Cycle> {
  cycles.sorted_by(cycle => (corrected_range(cycle, @correction), range_of(cycle), cycle.start.at))
}

fn product(a: i128, b: i128) -> big.Integer {
  big.Integer.from_i128(a).mul(big.Integer.from_i128(b))
}

// The least whole number that's enough, found by halving.
fn least(is_enough: fn(i128) -> Bool) -> i128 {
  var low: i128 = 0, high: i128 = 1
  while not is_enough(high) { high *= 2 }
  while low < high {
    middle = (low + high) / 2
    if is_enough(middle) { high = middle } else { low = middle + 1 }
  }

  low
}

// Neither divides nor takes a root. Under Goodman, the peak has to be below the strength.
pub fn corrected_range(cycle: Cycle, correction: Correction) -> i128 {
  range = range_of(cycle)
  peak = i128(max(cycle.start.value, cycle.turn.value))
  twice_mean = i128(cycle.start.value) + cycle.turn.value
  match correction {
    :uncorrected => range
    :goodman(_) if twice_mean <= 0 => range
    :goodman(strength) => {
      twice = 2 * i128(strength)
      least(n => product(n, twice - twice_mean).compare(product(range, twice)) >= 0)
    }
    :swt if peak <= 0 => 0
    :swt => least(n => product(n, n).compare(product(2 * peak, range)) >= 0)
  }
}
