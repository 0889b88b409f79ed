// The damage so far, of a history that's watched piece by piece.

import rainflow { Correction, Counter, Curve, Monitor }
import ./checks { answer_of }
import ./fixtures { curve_of, steel }
import ./generators { End, Level, Strength, chart_to, history_of, small_histories }
import ./model { Chart }

fn damage_so_far(pieces: [List<Int>], curve: Curve) -> F64 {
  var monitor = Monitor(curve)
  for samples in pieces { _ = monitor.add(samples) }
  monitor.damage()
}

test "the damage so far has the swings that haven't closed" {
  curve = steel(:goodman(500))
  pieces: List<List<Int>> = [[0, 100, 0], [400, 0, 100, 0], [100, 0]]
  expect damage_so_far([], curve) == 0.0
  expect damage_so_far(pieces[..1], curve).to_fixed(9) == "0.000001405"
  expect damage_so_far(pieces[..2], curve).to_fixed(7) == "0.0002996"
  expect damage_so_far(pieces, curve).to_fixed(7) == "0.0003010"
}

// Asks after every piece, and carries on after a refusal.
fn check_watching(pieces: [List<Int>], chart: Chart) {
  var monitor = Monitor(curve_of(chart)), counter = Counter(), history = List<Int>()
  for piece in pieces {
    history += piece
    expect monitor.add(piece) == counter.add(piece)
    (watched, whole) = (answer_of(monitor), chart.answer(history))
    if whole is :damage(expected) {
      expect watched is :damage(damage) and damage.is_near(expected, 1e-12 * expected)
    } else {
      expect watched == whole
    }
  }
}

test "after every piece, the damage or the refusal is the whole history's" (
  levels: List<List<Level>>,
  strength: Strength,
  end: End,
) {
  for correction in [Correction.uncorrected, :goodman(strength), :swt] {
    check_watching(levels.map(piece => history_of(piece)), chart_to(end, correction))
  }
}

test "every small history can be watched in pieces of any size" {
  chart = chart_to(3, each(:uncorrected, :goodman(2), :swt))
  for levels in small_histories(5, 5) {
    history = levels.map(level => level - 1)
    for size in [1, 2, 5] {
      check_watching(history.chunks(size).map(piece => copy piece), chart)
    }
  }
}
