// The types that tests draw their inputs from, and what turns them into histories and charts.

import rainflow { Correction, CurvePoint, SmallSwings }
import ./model { Chart }

// With so few levels, a generated history is full of ties and flat stretches.
pub type Level = Int where -3 <= it <= 3

pub type Percent = Int where 0 <= it <= 100

pub fn history_of(levels: [Level]) -> List<Int> { levels.map(level => Int(level)) }

// An i8 has enough levels that ties are rare, and few enough that a small curve reaches them all.
pub fn wide_history_of(samples: [i8]) -> List<Int> { samples.map(sample => Int(sample)) }

// Every history of up to max_size samples from 0..levels.
pub fn small_histories(levels: Int, max_size: Int) -> List<List<Int>> {
  var all = List<List<Int>>()
  for size in 0..=max_size {
    for digits in 0..levels.pow(size) {
      all.push(List.filled_by(size, at => digits / levels.pow(at) % levels))
    }
  }

  all
}

pub type Shift = Int where 0 <= it < 64

// The shift makes a small number as likely as a large one.
pub data Scaled { digits: Int, shift: Shift }

pub fn Scaled.value(self) -> Int { @digits >> @shift }

pub fn Scaled.below(self, limit: u64) -> u64 { (u64.wrap(@digits) % limit) >> @shift }

pub type Width = Int where 1 <= it <= 3

// How far life falls along one line of a curve.
pub table Slope | divisor: Int {
  level         | 1
  gentle        | 2
  steep         | 50
}

pub data Line { width: Width, slope: Slope }

// The shape of a curve. Its two knees, and any fatigue limit, fall among the swings of a few
// Levels.
pub data Sketch { first_range: Width, lines: [Line; 3], small_swings: SmallSwings }

// The chart has a range of `unit` for each of the sketch's, and reaches at least 7 of those.
pub fn Sketch.chart(self, unit: Int) -> Chart {
  var range = Int(@first_range), life = 3_000_000
  var points: List<CurvePoint> = [CurvePoint { range: u64(range * unit), life: u64(life) }]
  for i, line in @lines {
    range += line.width
    if i == @lines.size - 1 { range = max(range, 7) }
    life /= line.slope.divisor
    points.push(CurvePoint { range: u64(range * unit), life: u64(life) })
  }

  Chart { points, small_swings: @small_swings }
}

// That chart under each correction, for samples from -top to top. It gains a last line, which
// reaches any corrected range of theirs.
pub fn Sketch.corrected_charts(self, unit: Int, top: Int) -> List<Chart> {
  chart = @chart(unit)
  last = chart.points[chart.points.size - 1]
  points = chart.points + [CurvePoint { range: last.range + u64(2 * top + 2), life: last.life / 2 }]
  [Correction.uncorrected, :goodman(top + 1), :swt].map(correction => Chart {
    ..chart,
    points,
    correction,
  })
}

// A chart of one line, from a range of 1.
pub fn chart_to(end: u64, correction: Correction) -> Chart {
  points = [CurvePoint { range: 1, life: 9000 }, CurvePoint { range: end, life: 7 }]
  Chart { points, small_swings: :extended, correction }
}

// Some histories of Levels go beyond these, and some don't.
pub type Strength = Int where 1 <= it <= 4
pub type End = u64 where 2 <= it <= 12
