// Counting in pieces, with a counter or by joining.

import parallel
import rainflow { Count, Counter, Cycle, count, count_piece, join }
import ./fixtures { cubic_chart, curve_of, steel, values }
import ./generators { Level, Sketch, history_of, small_histories }
import ./model

fn count_in_turn(pieces: [List<Int>]) -> Count {
  var counter = Counter(), cycles = List<Cycle>()
  for piece in pieces { cycles += counter.add(piece) }
  expect counter.size == pieces.sum(piece => piece.size)
  Count { cycles: cycles.sorted_by(cycle => cycle.start.at), leftovers: counter.leftovers }
}

test "a counter returns each cycle as soon as it closes, the innermost first" {
  var counter = Counter()
  expect counter.add([0, 9, 2]).is_empty()
  expect counter.add([7, 4, 6]).is_empty()
  expect counter.add([10]).map(cycle => cycle.range()) == [3, 7]
  expect counter.leftovers.map(point => point.value) == [0, 10]
}

test "a counter agrees with counting at once" (levels: List<List<Level>>) {
  pieces = levels.map(piece => history_of(piece))
  expect count_in_turn(pieces) == model.count(pieces.flat_map(piece => piece))
}

test "a counter doesn't grow on a load that repeats" {
  var counter = Counter(), closed = 0
  for _ in 0..1000 { closed += counter.add([0, 100]).size }
  expect closed == 999 and counter.leftovers.size == 2
}

test "a counter's damage can be added up piece by piece, with each correction" (
  levels: List<List<Level>>,
  sketch: Sketch,
) {
  pieces = levels.map(piece => history_of(piece))
  history = pieces.flat_map(piece => piece)
  for chart in sketch.corrected_charts(unit: 1, top: 3) + [cubic_chart()] {
    curve = curve_of(chart)
    var counter = Counter(), total = 0.0
    for piece in pieces { total += Count { cycles: counter.add(piece) }.damage(curve) }
    total += Count { leftovers: counter.leftovers }.damage(curve)

    expect total.is_near(count(history).damage(curve), 1e-12 * total)
    expect total.is_near(chart.damage(model.count(history)), 1e-12 * total)
  }
}

test "a steady run of a history that repeats can do more damage than one run alone" {
  (curve, history) = (steel(:uncorrected), [500, 1000, 0, 500])
  expect count(history).damage(curve).to_fixed(6) == "0.000625"

  var counter = Counter()
  expect counter.add(history).is_empty()
  for _ in 0..2 {
    cycles = counter.add(history)
    expect values(cycles) == [(0, 1000)]
    expect Count { cycles }.damage(curve).to_fixed(6) == "0.001000"
  }
}

test "after its first run, every run of a history closes the same swings" (levels: List<Level>) {
  history = history_of(levels)
  var counter = Counter()
  _ = counter.add(history)
  second = values(counter.add(history))
  for _ in 0..2 { expect values(counter.add(history)) == second }
}

fn count_apart(pieces: [List<Int>]) -> Count { join(pieces.map(piece => count_piece(piece))) }

test "a cycle can begin in one piece, turn in another and close in a third" {
  expect values(count_apart([[0, 9], [], [2], [10]]).cycles) == [(9, 2)]
  expect join([]) == Count {}
}

test "a cut in a slope or a flat stretch makes no turning point" {
  expect count_apart([[0, 3], [5, 8, 8], [8, 1]]).leftovers.map(point => point.at) == [0, 3, 6]
}

test "a tie in a later piece pairs the same samples as counting at once" {
  expect count([0, 9, 0, 9]).cycles.map(cycle => cycle.start.at) == [1]
  expect count_apart([[20], [0, 9, 0, 9]]).cycles.map(cycle => cycle.start.at) == [1]
  expect values(count_apart([[20], [0, 9, 0, 9]]).cycles) == [(0, 9)]
}

test "joining agrees with counting at once" (levels: List<List<Level>>) {
  pieces = levels.map(piece => history_of(piece))
  expect count_apart(pieces) == model.count(pieces.flat_map(piece => piece))
}

test "every small history can be cut in any two places" {
  for history in small_histories(3, 6) {
    whole = count(history)
    for second in 0..=history.size {
      for first in 0..=second {
        pieces = [copy history[..first], copy history[first..second], copy history[second..]]
        expect count_apart(pieces) == whole and count_in_turn(pieces) == whole
      }
    }
  }
}

test "pieces can be counted on several cores" {
  history = List.filled_by(5000, at => at * at % 101)
  expect join(parallel.map(history.chunks(97).list(), chunk => count_piece(chunk)))
    == count(history)
}
