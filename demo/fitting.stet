// README.md's example of fitting a history to a rig.

import rainflow { Curve, CurvePoint, DoesNotFit }

fn main() {
  points = [CurvePoint { range: 10, life: 1_000_000_000 }, CurvePoint { range: 1000, life: 1000 }]
  curve = Curve(points)
  counted = rainflow.count([0, 100, 60, 200, 190, 300, 280, 400, 200, 450])

  short = counted.shorten(curve, size: 8)
  Console.print("{short.history} loses {short.loss.to_fixed(8)}")

  // Two points are too few to keep 99% of the damage.
  _ = counted.shorten(curve, size: 2) catch DoesNotFit(misfit) {
    Console.print("It needs {misfit.fewest_points} points.")
  }

  tight = counted.shorten(curve, max_loss: 0.5, size: 2)
  Console.print("{tight.history} loses {tight.loss.to_fixed(4)}")
}
