// The histories and real curves that several files' tests use.

import rainflow { Correction, Curve, CurvePoint, Cycle, Point }
import ./model { Chart }

// The example in section 5.4.4 of ASTM E1049.
pub const astm_history: List<Int> = [-2, 1, -3, 5, -1, 3, -4, 4, -2]

// Its cycle of 150 is wholly below zero, and its cycle of 100 is far above.
pub const road: List<Int> = [-400, -200, -350, 400, 300, 450]

// Life is 10^9 / range^3.
pub fn cubic_chart() -> Chart {
  points = [CurvePoint { range: 10, life: 1_000_000 }, CurvePoint { range: 1000, life: 1 }]
  Chart { points, small_swings: :extended }
}

pub fn cubic_curve() -> Curve { curve_of(cubic_chart()) }

// Life is 10^12 / range^3.
pub fn steel(correction: Correction) -> Curve {
  points = [CurvePoint { range: 10, life: 1_000_000_000 }, CurvePoint { range: 1000, life: 1000 }]
  Curve(points, correction: correction)
}

// The package's curve through the points that the model reads.
pub fn curve_of(chart: Chart) -> Curve { Curve(chart.points, chart.small_swings, chart.correction) }

pub fn swing(from: Int, to: Int) -> Cycle {
  Cycle { start: Point { at: 0, value: from }, turn: Point { at: 1, value: to } }
}

// What's left of some cycles without their positions.
pub fn values(cycles: [Cycle]) -> List<(Int, Int)> {
  cycles.map(cycle => (cycle.start.value, cycle.turn.value))
}

// 0, 500, 0, 500 and so on.
pub fn laps(repeats: Size) -> List<Int> { List.filled_by(2 * repeats, at => at % 2 * 500) }

// It has two cycles of 400, and one of 50.
pub const tied: List<Int> = [0, 400, 0, 400, 300, 350, 0, 400]
