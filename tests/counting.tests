// Counting a whole history.

import rainflow { Count, Cycle, Point, count }
import ./fixtures { astm_history }
import ./generators { Level, history_of, small_histories }
import ./model

fn swings(history: [Int]) -> List<(Int, Int)> {
  count(history).cycles.map(cycle => (cycle.start.value, cycle.turn.value))
}

test swings {
  []                        => []
  [0, 10, 0]                => []
  [0, 10, 5, 9]             => []
  [0, 10, 5, 10]            => [(10, 5)]
  [0, 10, 0, 10, 0, 10]     => [(10, 0), (10, 0)]
  [0, 9, 2, 7, 4, 10]       => [(9, 2), (7, 4)]
  [10, 1, 1, 4, 8, 8, 3, 0] => [(1, 8)]
}

test "the example in ASTM E1049 has the standard's cycles" {
  counted = count(astm_history)
  expect counted.cycles
    == [Cycle { start: Point { at: 4, value: -1 }, turn: Point { at: 5, value: 3 } }]
  expect counted.cycles[0].range() == 4 and counted.cycles[0].mean() == 1.0
  expect counted.half_cycles().map(half => half.range()) == [3, 4, 8, 9, 8, 6]
  expect counted.half_cycles().map(half => half.mean()) == [-0.5, -1.0, 1.0, 0.5, 0.0, 1.0]
}

test "a history that never moves has no swings" {
  expect count([]) == Count {} and count([]).half_cycles().is_empty()
  expect count([4, 4]) == Count { leftovers: [Point { at: 0, value: 4 }] }
  expect count([4, 4]).half_cycles().is_empty()
}

test "a swing can span every Int" {
  (low, high) = (Int.min_value(), Int.max_value())
  cycle = count([low, high, low, high]).cycles[0]
  expect cycle.range() == u64.max_value() and cycle.mean() == -0.5
}

type ExactSample = Int where -(1 << 52) <= it <= 1 << 52

test "a mean is exact for samples up to 2^52 in size" (a: ExactSample, b: ExactSample) {
  cycle = Cycle { start: Point { at: 0, value: a }, turn: Point { at: 1, value: b } }
  expect 2.0 * cycle.mean() == F64(Int(a) + b)
}

test "a mean keeps its half at the top of that range" {
  top = 1 << 52
  expect count([top, top - 1]).half_cycles()[0].mean() == F64(top) - 0.5
}

test "a history with many ties is counted as the model counts it" (levels: List<Level>) {
  history = history_of(levels)
  expect count(history) == model.count(history)
}

test "any history is counted as the model counts it" (history: List<Int>) {
  expect count(history) == model.count(history)
}

test "every small history is counted as the model counts it" {
  for history in small_histories(4, 7) { expect count(history) == model.count(history) }
}

// The standard's own three-point method, which shares no step with the four-point rule. It returns
// the range of each half cycle, with a whole cycle as two halves.
fn astm_half_ranges(history: [Int]) -> List<i128> {
  var stack = List<Point>(), halves = List<i128>()
  for point in model.turning_points(history) {
    stack.push(point)
    while stack.size >= 3 {
      top = stack.size - 1
      previous = model.gap(stack[top - 2], stack[top - 1])
      if model.gap(stack[top - 1], point) < previous { break }
      halves.push(previous)
      if stack.size == 3 {
        stack.remove(0)
      } else {
        halves.push(previous)
        stack.remove_range(top - 2, top)
      }
    }
  }

  for i in 1..stack.size { halves.push(model.gap(stack[i - 1], stack[i])) }
  halves
}

test "each range is counted as often as ASTM E1049 counts it" (levels: List<Level>) {
  history = history_of(levels)
  counted = count(history)
  halves = counted.cycles + counted.cycles + counted.half_cycles()
  expect halves.map(half => i128(half.range())).sorted() == astm_half_ranges(history).sorted()
}
