// The damage so far, of a history that's watched piece by piece.

import rainflow { Correction, Counter, Curve, CurvePoint, Monitor }
import ./checks { answer_of }
import ./fixtures { curve_of, steel }
import ./generators { Level, history_of, small_histories }
import ./model { Chart }

fn damage_so_far(pieces: [List<Int>], curve: Curve) -> F64 {
  var monitor = Monitor(curve)
  for samples in pieces { _ = monitor.add(samples) }
  monitor.damage()
}

test "the damage so far has the swings that haven't closed" {
  curve = steel(:goodman(500))
  pieces: List<List<Int>> = [[0, 100, 0], [400, 0, 100, 0], [100, 0]]
  expect damage_so_far([], curve) == 0.0
  expect damage_so_far(pieces[..1], curve).to_fixed(9) == "0.000001405"
  expect damage_so_far(pieces[..2], curve).to_fixed(7) == "0.0002996"
  expect damage_so_far(pieces, curve).to_fixed(7) == "0.0003010"
}

// Asks after every piece, and carries on after a refusal.
fn check_watching(pieces: [List<Int>], chart: Chart) {
  var monitor = Monitor(curve_of(chart)), counter = Counter(), history = List<Int>()
  for piece in pieces {
    history += piece
    expect monitor.add(piece) == counter.add(piece)
    (watched, whole) = (answer_of(monitor), chart.answer(history))
    if whole is :damage(expected) {
      expect watched is :damage(damage) and damage.is_near(expected, 1e-12 * expected)
    } else {
      expect watched == whole
    }
  }
}

fn chart_to(end: u64, correction: Correction) -> Chart {
  points = [CurvePoint { range: 1, life: 9000 }, CurvePoint { range: end, life: 7 }]
  Chart { points, small_swings: :extended, correction }
}

// Some histories of Levels go beyond these, and some don't.
type Strength = Int where 1 <= it <= 4
type End = u64 where 2 <= it <= 12

test "after every piece, the damage or the refusal is the whole history's" (
  levels: List<List<Level>>,
  strength: Strength,
  end: End,
) {
  for correction in [Correction.uncorrected, :goodman(strength), :swt] {
    check_watching(levels.map(piece => history_of(piece)), chart_to(end, correction))
  }
}

test "every small history can be watched in pieces of any size" {
  chart = chart_to(3, each(:uncorrected, :goodman(2), :swt))
  for levels in small_histories(5, 5) {
    history = levels.map(level => level - 1)
    for size in [1, 2, 5] {
      check_watching(history.chunks(size).map(piece => copy piece), chart)
    }
  }
}

test "a monitor can carry on after a restart" (
  before: List<Level>,
  after: List<Level>,
  strength: Strength,
  end: End,
) {
  curve = curve_of(chart_to(end, each(:uncorrected, :goodman(strength), :swt)))
  var original = Monitor(curve)
  _ = original.add(history_of(before))
  var restarted = Monitor(curve, original.closed_damage)
  _ = restarted.add(original.counter.leftovers.map(point => point.value))
  expect answer_of(restarted) == answer_of(original)

  _ = original.add(history_of(after))
  _ = restarted.add(history_of(after))
  expect answer_of(restarted) == answer_of(original)
}

test "a saved damage goes with the leftovers, and counts twice with all the turning points" {
  curve = steel(:uncorrected)
  var original = Monitor(curve)
  _ = original.add([0, 400, 200, 500])
  expect original.closed_damage.to_fixed(6) == "0.000008"
  expect original.counter.leftovers.map(point => point.value) == [0, 500]
  expect original.damage().to_fixed(7) == "0.0000705"

  var from_leftovers = Monitor(curve, original.closed_damage)
  _ = from_leftovers.add([0, 500])
  _ = from_leftovers.add([0])
  expect from_leftovers.damage().to_fixed(6) == "0.000133"

  var from_zero = Monitor(curve), counted_twice = Monitor(curve, original.closed_damage)
  _ = from_zero.add([0, 400, 200, 500, 0])
  _ = counted_twice.add([0, 400, 200, 500, 0])
  expect from_zero.damage().to_fixed(6) == "0.000133"
  expect counted_twice.damage().to_fixed(6) == "0.000141"
}
