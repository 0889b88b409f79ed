// Shortening with a size.

import rainflow { Correction, Count, DoesNotFit, NotOneHistory, Shortened, count }
import ./checks { checked_recount }
import ./fixtures { curve_of, laps, road, steel, swing, tied, values }
import ./generators { Level, Percent, Sketch, history_of, wide_history_of }
import ./model { Chart }

fn fit(
  history: [Int],
  size: Int,
  max_loss: F64 = 0.01,
  correction: Correction = :uncorrected,
) -> Shortened {
  count(history).shorten(steel(correction), max_loss, size)
}

// Its cycles are of 40, 10, 20 and 200, and it has two leftovers.
const climb: List<Int> = [0, 100, 60, 200, 190, 300, 280, 400, 200, 450]

test "shortening stops as soon as the history fits" {
  short = count(climb).shorten(steel(:uncorrected), size: 8)
  expect short.history == [0, 100, 60, 300, 280, 400, 200, 450]
  expect values(short.dropped) == [(200, 190)]
  expect short.loss.to_fixed(8) == "0.00001864"
  expect count(climb).shorten(steel(:uncorrected)).history == [0, 400, 200, 450]
}

test "a history may end up one point under its size" {
  short = fit(climb, each(7, 6))
  expect short.history == [0, 100, 60, 400, 200, 450]
  expect values(short.dropped) == [(200, 190), (300, 280)]
  expect short.loss.to_fixed(7) == "0.0001678"
}

test "a larger loss is only used if it's needed" {
  short = fit(climb, 2, 0.5)
  expect short.history == [0, 450] and short.loss.to_fixed(4) == "0.1505"
  expect fit(climb, 8, 0.5) == fit(climb, 8)
}

test "nothing is dropped if the turning points fit already" {
  short = fit([0, 50, 100, 100, 90, 150, 200], each(4, 1_000_000, Int.max_value()))
  expect short.history == [0, 100, 90, 200] and short.dropped.is_empty() and short.loss == 0.0
  expect fit([], 0).history.is_empty()
}

test "of equal cycles, only the earliest goes" {
  expect fit([0, 100, 90, 200, 190, 300, 290, 400], 6).history == [0, 200, 190, 300, 290, 400]
}

test "of equal cycles that a caller has reordered, the first in the list goes" {
  counted = count([0, 100, 90, 200, 190, 300, 290, 400])
  short =
    Count { ..counted, cycles: counted.cycles.reversed() }.shorten(steel(:uncorrected), size: 6)
  expect values(short.dropped) == [(300, 290)]
  expect short.history == [0, 100, 90, 200, 190, 400]
  expect values(short.kept.cycles) == [(100, 90), (200, 190)]
}

fn fitted_road(correction: Correction) -> (List<Int>, Text) {
  short = fit(road, 4, 0.5, correction)
  (short.history, short.loss.to_fixed(6))
}

test fitted_road {
  :uncorrected  => ([-400, -200, -350, 450], "0.003211")
  :goodman(500) => ([-400, 400, 300, 450], "0.008457")
}

test "a harmless cycle stays if there's room for it" {
  short = fit([-900, -100, -900, -300, -600, -400, -500, -100], 6, correction: :swt)
  expect short.history == [-900, -100, -900, -300, -600, -100] and short.loss == 0.0
}

test "a history isn't made to fit by losing more than was allowed" {
  expect fit(climb, 3) fails DoesNotFit { size: 3, fewest_points: 4 }
  expect fit(climb, 9, 0.0) fails DoesNotFit { size: 9, fewest_points: 10 }
  expect "{DoesNotFit { size: 3, fewest_points: 4 }}"
    == "the history can only be shortened to a size of 4, and not to 3"
}

test "a history isn't made to fit by dropping its leftovers or its largest swing" {
  expect fit([7], 0, 1.0) fails DoesNotFit { size: 0, fewest_points: 1 }
  expect fit(climb, 1, 1.0) fails DoesNotFit { size: 1, fewest_points: 2 }
  expect fit([0, 90, 10, 80, 20], 4, 1.0) fails DoesNotFit { size: 4, fewest_points: 5 }
  expect fit([0, 9, 0, 9, 8, 9, 0], 2, 1.0) fails DoesNotFit { size: 2, fewest_points: 3 }
}

test "cycles without their leftovers are refused, even if they fit" {
  counted = Count { cycles: count(climb).cycles }
  expect counted.shorten(steel(:uncorrected), size: 8) fails NotOneHistory {}
  expect counted.shorten(steel(:uncorrected), size: 0) fails DoesNotFit {
    size: 0,
    fewest_points: 2,
  }
}

// Tries every size, against taking the model's cycles out of its turning points one at a time.
fn check_sizes(history: [Int], chart: Chart, max_loss: F64) {
  (counted, curve, original) = (count(history), curve_of(chart), model.count(history))
  total = chart.damage(original)
  order = chart.dropping_order(original.cycles)
  fewest_points = counted.shorten(curve, max_loss).history.size

  var points = model.turning_points(history), gone = 0, lost = 0.0
  for size in reverse fewest_points..=points.size + 2 {
    if points.size > size {
      cycle = order[gone]
      points.retain(point => point != cycle.start and point != cycle.turn)
      lost += chart.cost_of(cycle)
      gone += 1
    }

    short = counted.shorten(curve, max_loss, size)
    expect short.history == points.map(point => point.value) and short.history.size <= size
    expect short.dropped == order[..gone] and short.kept.turning_points() == points
    _ = checked_recount(short, history)
    expect short.loss <= max_loss
    expect short.loss.is_near(if total == 0.0 { 0.0 } else { lost / total }, 1e-12)
  }

  for size in 0..fewest_points {
    expect counted.shorten(curve, max_loss, size) fails DoesNotFit(misfit)
      and misfit == DoesNotFit { size, fewest_points }
  }
}

test "every size is met or refused, with each correction" (
  samples: List<i8>,
  sketch: Sketch,
  percent: Percent,
) {
  for chart in sketch.corrected_charts(unit: 40, top: 128) {
    check_sizes(wide_history_of(samples), chart, F64(percent) / 100.0)
  }
}

test "every size is met or refused among ties" (
  levels: List<Level>,
  sketch: Sketch,
  percent: Percent,
) {
  for chart in sketch.corrected_charts(unit: 1, top: 3) {
    check_sizes(history_of(levels), chart, F64(percent) / 100.0)
  }
}

test "a history that often reaches both extremes is fitted like any other" {
  short = fit(laps(5000), 4096, 1.0)
  expect short.history == laps(2048) and short.loss.to_fixed(4) == "0.5905"

  shortest = fit(laps(5000), 2, 1.0)
  expect shortest.history == [0, 500] and shortest.loss.to_fixed(4) == "0.9999"
  expect fit(laps(5000), 1, 1.0) fails DoesNotFit { size: 1, fewest_points: 2 }
  expect fit(laps(5000), 4096) fails DoesNotFit { size: 4096, fewest_points: 9902 }
}

fn loss_among_ties(correction: Correction) -> Text {
  short = fit(tied, 4, 1.0, correction)
  expect short.history == [0, 400, 0, 400]
  expect values(short.dropped) == [(300, 350), (400, 0)] and short.dropped[1].start.at == 1
  short.loss.to_fixed(4)
}

test loss_among_ties {
  :uncorrected  => "0.4005"
  :goodman(500) => "0.4024"
  :swt          => "0.4087"
}

// A real history only comes this close to losing everything with millions of cycles, as in
// slow/many_cycles.stet. Here the leftovers are harmless, so the cycles do all the damage.
test "a loss of 1 lets every cycle go, even if their shares add up to more by rounding" {
  size: Int? = each(none, 2)
  for cycles in 1..100 {
    counted = Count {
      cycles: List.filled(cycles, swing(10, 20)),
      leftovers: count([-900, 0]).leftovers,
    }

    short = counted.shorten(steel(:swt), 1.0, size)
    expect short.history == [-900, 0] and 0.999_999 <= short.loss <= 1.0
  }
}
