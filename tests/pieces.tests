import rainflow { Count, Counter, Cycle, count }
import ./model { Level }

fn count_in_turn(pieces: [List<Int>]) -> Count {
  var counter = Counter(), cycles = List<Cycle>()
  for piece in pieces { cycles += counter.add(piece) }
  expect counter.size == pieces.sum(piece => piece.size)
  Count { cycles: cycles.sorted_by(cycle => cycle.start.at), leftovers: counter.leftovers }
}

test "a counter returns each cycle as soon as it closes, the innermost first" {
  var counter = Counter()
  expect counter.add([0, 9, 2]).is_empty()
  expect counter.add([7, 4, 6]).is_empty()
  expect counter.add([10]).map(cycle => cycle.range()) == [3, 7]
  expect counter.leftovers.map(point => point.value) == [0, 10]
}

test "a counter agrees with counting at once" (levels: List<List<Level>>) {
  pieces = levels.map(piece => model.history_of(piece))
  expect count_in_turn(pieces) == model.count(pieces.flat_map(piece => piece))
}

test "a counter doesn't grow on a load that repeats" {
  var counter = Counter(), closed = 0
  for _ in 0..1000 { closed += counter.add([0, 100]).size }
  expect closed == 999 and counter.leftovers.size == 2
}

test "the leftovers' values are enough to carry on from" (first: List<Level>, second: List<Level>) {
  var original = Counter(), restarted = Counter()
  _ = original.add(model.history_of(first))
  expect restarted.add(original.leftovers.map(point => point.value)).is_empty()

  rest = model.history_of(second)
  expect model.values(restarted.add(rest)) == model.values(original.add(rest))
}
