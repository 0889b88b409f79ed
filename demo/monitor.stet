// README.md's example of watching a history as it arrives.

import rainflow { Curve, CurvePoint, Monitor }

fn main() {
  points = [CurvePoint { range: 10, life: 1_000_000_000 }, CurvePoint { range: 1000, life: 1000 }]
  pieces: List<List<Int>> = [[0, 100, 0], [400, 0, 100, 0], [100, 0], [5000, 0, 100, 0]]

  var monitor = Monitor(Curve(points, correction: :goodman(500)))
  for samples in pieces {
    _ = monitor.add(samples)  // It returns the cycles that closed, if you want them.
    so_far = monitor.damage() catch refusal {
      Console.print("{refusal}")
      return
    }

    Console.print(so_far.to_fixed(7))
  }
}
