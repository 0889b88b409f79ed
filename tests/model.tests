// A slow, plain version of the package, written from the definitions. It shares only the data
// types.

import big
import rainflow {
  BeyondCurve, Correction, Count, Curve, CurvePoint, Cycle, Point, ReachesStrength, SmallSwings,
}

// With so few levels, a generated history is full of ties and flat stretches.
pub type Level = Int where -3 <= it <= 3

pub type Percent = Int where 0 <= it <= 100

pub fn history_of(levels: [Level]) -> List<Int> { levels.map(level => Int(level)) }

// Every history of up to max_size samples from 0..levels.
pub fn small_histories(levels: Int, max_size: Int) -> List<List<Int>> {
  var all = List<List<Int>>()
  for size in 0..=max_size {
    for digits in 0..levels.pow(size) {
      all.push(List.filled_by(size, at => digits / levels.pow(at) % levels))
    }
  }

  all
}

pub fn turning_points(history: [Int]) -> List<Point> {
  var moves = List<Point>(), turns = List<Point>()
  for at, value in history {
    if at == 0 or history[at - 1] != value { moves.push(Point { at, value }) }
  }

  for i, point in moves {
    is_end = i == 0 or i == moves.size - 1
    if is_end or (moves[i - 1].value < point.value) == (moves[i + 1].value < point.value) {
      turns.push(point)
    }
  }

  turns
}

// Keeps taking out the first swing that's no larger than the swings on each side of it.
pub fn count(history: [Int]) -> Count {
  var points = turning_points(history), cycles = List<Cycle>()
  while first_inner_swing(points) is some(i) {
    cycles.push(Cycle { start: points[i], turn: points[i + 1] })
    points.remove_range(i, i + 2)
  }

  Count { cycles: cycles.sorted_by(cycle => cycle.start.at), leftovers: points }
}

fn first_inner_swing(points: [Point]) -> Int? {
  for i in 1..points.size - 2 {
    inner = gap(points[i], points[i + 1])
    if inner <= gap(points[i - 1], points[i]) and inner <= gap(points[i + 1], points[i + 2]) {
      return i
    }
  }

  none
}

pub fn gap(a: Point, b: Point) -> i128 { (i128(a.value) - b.value).abs() }

// The example in section 5.4.4 of ASTM E1049.
pub const astm_history: List<Int> = [-2, 1, -3, 5, -1, 3, -4, 4, -2]

// What's left of some cycles without their positions.
pub fn values(cycles: [Cycle]) -> List<(Int, Int)> {
  cycles.map(cycle => (cycle.start.value, cycle.turn.value))
}

// Life is 10^9 / range^3.
pub fn cubic_curve() -> Curve {
  Curve([CurvePoint { range: 10, life: 1_000_000 }, CurvePoint { range: 1000, life: 1 }])
}

// The exact damage on that curve, times 2 * 10^9.
pub fn cubic_damage(counted: Count) -> Int {
  var damage = counted.cycles.sum(cycle => 2 * Int(gap(cycle.start, cycle.turn)).pow(3))
  for i in 1..counted.leftovers.size {
    damage += Int(gap(counted.leftovers[i - 1], counted.leftovers[i])).pow(3)
  }

  damage
}

pub type Width = Int where 1 <= it <= 3

// How far life falls along one line of a curve.
pub table Slope | divisor: Int {
  level         | 1
  gentle        | 2
  steep         | 50
}

pub data Line { width: Width, slope: Slope }

// The shape of a curve. Its two knees, and any fatigue limit, fall among the swings of a few
// Levels.
pub data Sketch { first_range: Width, lines: [Line; 3], small_swings: SmallSwings }

// A curve's points in order, which the model reads for itself.
pub data Chart {
  points: List<CurvePoint>,
  small_swings: SmallSwings,
  correction: Correction = :uncorrected,
}

// The chart has a range of `unit` for each of the sketch's, and reaches at least 7 of those.
pub fn Sketch.chart(self, unit: Int) -> Chart {
  var range = Int(@first_range), life = 3_000_000
  var points: List<CurvePoint> = [CurvePoint { range: u64(range * unit), life: u64(life) }]
  for i, line in @lines {
    range += line.width
    if i == @lines.size - 1 { range = max(range, 7) }
    life /= line.slope.divisor
    points.push(CurvePoint { range: u64(range * unit), life: u64(life) })
  }

  Chart { points, small_swings: @small_swings }
}

// The same chart under each correction, for samples from -top to top. It gains a last line, which
// reaches any corrected range of theirs.
pub fn Chart.with_each_correction(self, top: Int) -> List<Chart> {
  last = @points[@points.size - 1]
  points = @points + [CurvePoint { range: last.range + u64(2 * top + 2), life: last.life / 2 }]
  [Correction.uncorrected, :goodman(top + 1), :swt].map(correction => Chart {
    ..self,
    points,
    correction,
  })
}

pub fn Chart.curve(self) -> Curve { Curve(@points, @small_swings, @correction) }

// The share of a part's life that one cycle of this range uses up.
pub fn Chart.cost(self, range: i128) -> F64 {
  if range == 0 or (range < @points[0].range and @small_swings is :harmless) { return 0.0 }
  var i = 1
  while @points[i].range < range { i += 1 }
  (left, right) = (@points[i - 1], @points[i])
  exponent = (F64(left.life) / F64(right.life)).ln() / (F64(right.range) / F64(left.range)).ln()
  (F64(range) / F64(left.range)).pow(exponent) / F64(left.life)
}

pub fn Chart.cost_of(self, cycle: Cycle) -> F64 { @cost(corrected_range(cycle, @correction)) }

pub fn Chart.damage(self, counted: Count) -> F64 {
  var damage = 0.0
  for cycle in counted.cycles { damage += @cost_of(cycle) }
  for i in 1..counted.leftovers.size {
    damage += @cost_of(Cycle { start: counted.leftovers[i - 1], turn: counted.leftovers[i] }) / 2.0
  }

  damage
}

pub type Answer = damage(F64) | broken(ReachesStrength) | beyond(BeyondCurve)

// The damage of a whole history, or why it's refused.
pub fn Chart.answer(self, history: [Int]) -> Answer {
  if @correction is :goodman(strength) and history.max() is some(peak) and peak >= strength {
    return :broken(ReachesStrength { peak, strength })
  }

  counted = count(history)
  var swings = copy counted.cycles
  for i in 1..counted.leftovers.size {
    swings.push(Cycle { start: counted.leftovers[i - 1], turn: counted.leftovers[i] })
  }

  range = u64(swings.map(cycle => corrected_range(cycle, @correction)).max() else 0)
  curve_end = @points[@points.size - 1].range
  if range > curve_end { return :beyond(BeyondCurve { range, curve_end }) }
  :damage(@damage(counted))
}

pub fn Chart.dropping_order(self, cycles: [Cycle]) -> List<Cycle> {
  cycles.sorted_by(cycle => (corrected_range(cycle, @correction), cycle.range(), cycle.start.at))
}

pub fn swing(from: Int, to: Int) -> Cycle {
  Cycle { start: Point { at: 0, value: from }, turn: Point { at: 1, value: to } }
}

// Life is 10^12 / range^3.
pub fn steel(correction: Correction) -> Curve {
  points = [CurvePoint { range: 10, life: 1_000_000_000 }, CurvePoint { range: 1000, life: 1000 }]
  Curve(points, correction: correction)
}

// Its cycle of 150 is wholly below zero, and its cycle of 100 is far above.
pub const road: List<Int> = [-400, -200, -350, 400, 300, 450]

fn product(a: i128, b: i128) -> big.Integer {
  big.Integer.from_i128(a).mul(big.Integer.from_i128(b))
}

// The least whole number that's enough, found by halving.
fn least(is_enough: fn(i128) -> Bool) -> i128 {
  var low: i128 = 0, high: i128 = 1
  while not is_enough(high) { high *= 2 }
  while low < high {
    middle = (low + high) / 2
    if is_enough(middle) { high = middle } else { low = middle + 1 }
  }

  low
}

// Neither divides nor takes a root. Under Goodman, the peak has to be below the strength.
pub fn corrected_range(cycle: Cycle, correction: Correction) -> i128 {
  range = gap(cycle.start, cycle.turn)
  peak = i128(max(cycle.start.value, cycle.turn.value))
  twice_mean = i128(cycle.start.value) + cycle.turn.value
  match correction {
    :uncorrected => range
    :goodman(_) if twice_mean <= 0 => range
    :goodman(strength) => {
      twice = 2 * i128(strength)
      least(n => product(n, twice - twice_mean).compare(product(range, twice)) >= 0)
    }
    :swt if peak <= 0 => 0
    :swt => least(n => product(n, n).compare(product(2 * peak, range)) >= 0)
  }
}
