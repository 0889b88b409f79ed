// README.md's example of a history that repeats.

import rainflow { Count, Counter, Curve, CurvePoint }

fn main() {
  points = [CurvePoint { range: 10, life: 1_000_000_000 }, CurvePoint { range: 1000, life: 1000 }]
  curve = Curve(points)
  history = [500, 1000, 0, 500]
  Console.print("One run alone: {rainflow.count(history).damage(curve).to_fixed(6)}")

  var counter = Counter()
  _ = counter.add(history)
  steady = Count { cycles: counter.add(history) }
  Console.print("Each steady run: {steady.damage(curve).to_fixed(6)}")
}
