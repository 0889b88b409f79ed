// Carrying on after a restart, from the leftovers or from all the turning points.

import rainflow { Count, Counter, Monitor, NotOneHistory, count }
import ./checks { answer_of }
import ./fixtures { cubic_curve, curve_of, steel, values }
import ./generators { End, Level, Percent, Strength, chart_to, history_of }
import ./model

test "the leftovers' values are enough to carry on from" (first: List<Level>, second: List<Level>) {
  var original = Counter(), restarted = Counter()
  _ = original.add(history_of(first))
  expect restarted.add(original.leftovers.map(point => point.value)).is_empty()

  rest = history_of(second)
  expect values(restarted.add(rest)) == values(original.add(rest))
  expect restarted.leftovers.map(point => point.value)
    == original.leftovers.map(point => point.value)
}

test "a monitor can carry on after a restart" (
  before: List<Level>,
  after: List<Level>,
  strength: Strength,
  end: End,
) {
  curve = curve_of(chart_to(end, each(:uncorrected, :goodman(strength), :swt)))
  var original = Monitor(curve)
  _ = original.add(history_of(before))
  var restarted = Monitor(curve, original.closed_damage)
  _ = restarted.add(original.counter.leftovers.map(point => point.value))
  expect answer_of(restarted) == answer_of(original)

  _ = original.add(history_of(after))
  _ = restarted.add(history_of(after))
  expect answer_of(restarted) == answer_of(original)
}

test "a saved damage goes with the leftovers, and counts twice with all the turning points" {
  curve = steel(:uncorrected)
  var original = Monitor(curve)
  _ = original.add([0, 400, 200, 500])
  expect original.closed_damage.to_fixed(6) == "0.000008"
  expect original.counter.leftovers.map(point => point.value) == [0, 500]
  expect original.damage().to_fixed(7) == "0.0000705"

  var from_leftovers = Monitor(curve, original.closed_damage)
  _ = from_leftovers.add([0, 500])
  _ = from_leftovers.add([0])
  expect from_leftovers.damage().to_fixed(6) == "0.000133"

  var from_zero = Monitor(curve), counted_twice = Monitor(curve, original.closed_damage)
  _ = from_zero.add([0, 400, 200, 500, 0])
  _ = counted_twice.add([0, 400, 200, 500, 0])
  expect from_zero.damage().to_fixed(6) == "0.000133"
  expect counted_twice.damage().to_fixed(6) == "0.000141"
}

// Gathers the cycles from before and after a restart, at which positions begin again from 0.
fn count_across_restart(before: [Int], after: [Int]) -> Count {
  var original = Counter(), restarted = Counter()
  cycles = original.add(before)
  _ = restarted.add(original.leftovers.map(point => point.value))
  Count { cycles: cycles + restarted.add(after), leftovers: restarted.leftovers }
}

test "cycles from both sides of a restart aren't made into a weaker test" {
  counted = count_across_restart([0, 90, 10, 100], [10, 20, 0])
  expect counted.shorten(cubic_curve(), 0.0) fails NotOneHistory {}
  expect "{NotOneHistory {}}" == "these cycles and leftovers don't fit together as one history"
}

test "after a restart, a shortened history has the right damage or is refused" (
  before: List<Level>,
  after: List<Level>,
  percent: Percent,
) {
  (first, second) = (history_of(before), history_of(after))
  short = count_across_restart(first, second)
      .shorten(cubic_curve(), F64(percent) / 100.0) catch NotOneHistory(_) {
    return
  }

  total = F64(model.cubic_damage(model.count(first + second)))
  kept = F64(model.cubic_damage(model.count(short.history)))
  expect kept.is_near(total * (1.0 - short.loss), 1e-12 * total)
}

test "a history can be shortened after a restart from its saved turning points" (
  before: List<Level>,
  after: List<Level>,
  percent: Percent,
) {
  (first, second) = (history_of(before), history_of(after))
  var counter = Counter()
  cycles = counter.add(first)
  saved = Count { cycles, leftovers: counter.leftovers }.turning_points().map(point => point.value)
  max_loss = F64(percent) / 100.0
  expect count(saved + second).shorten(cubic_curve(), max_loss).history
    == count(first + second).shorten(cubic_curve(), max_loss).history
}
