// Finding a history's turning points.

import rainflow { turning_points }
import ./generators { Level, history_of, small_histories }
import ./model

fn positions(history: [Int]) -> List<Int> { turning_points(history).map(point => Int(point.at)) }

test positions {
  []                    => []
  [7]                   => [0]
  [7, 7, 7]             => [0]
  [1, 2, 3, 4]          => [0, 3]
  [1, 2, 2, 3]          => [0, 3]
  [0, 0, 5, 5, 5, 1, 1] => [0, 2, 5]
  [0, 3, 5, 2, -1, 4]   => [0, 2, 4, 5]
}

test "the turning points are the model's" (levels: List<Level>) {
  history = history_of(levels)
  expect turning_points(history) == model.turning_points(history)
}

test "the turning points of every small history are the model's" {
  for history in small_histories(3, 6) {
    expect turning_points(history) == model.turning_points(history)
  }
}
