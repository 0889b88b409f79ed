// A slow, plain version of the package, written from the definitions. It shares only the data
// types.

import rainflow { Point }

// With so few levels, a generated history is full of ties and flat stretches.
pub type Level = Int where -3 <= it <= 3

pub fn history_of(levels: [Level]) -> List<Int> { levels.map(level => Int(level)) }

// Every history of up to max_size samples from 0..levels.
pub fn small_histories(levels: Int, max_size: Int) -> List<List<Int>> {
  var all = List<List<Int>>()
  for size in 0..=max_size {
    for digits in 0..levels.pow(size) {
      all.push(List.filled_by(size, at => digits / levels.pow(at) % levels))
    }
  }

  all
}

pub fn turning_points(history: [Int]) -> List<Point> {
  var moves = List<Point>(), turns = List<Point>()
  for at, value in history {
    if at == 0 or history[at - 1] != value { moves.push(Point { at, value }) }
  }

  for i, point in moves {
    is_end = i == 0 or i == moves.size - 1
    if is_end or (moves[i - 1].value < point.value) == (moves[i + 1].value < point.value) {
      turns.push(point)
    }
  }

  turns
}
