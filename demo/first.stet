// README.md's example of counting, damage and shortening.

import rainflow { Curve, CurvePoint }

fn main() {
  // The part lasts for a million swings of 10, or a thousand swings of 100.
  curve = Curve([CurvePoint { range: 10, life: 1_000_000 }, CurvePoint { range: 100, life: 1000 }])

  counted = rainflow.count([0, 30, 70, 30, 60, 50, 100])
  for cycle in counted.cycles {
    Console.print("A cycle of {cycle.range()} around {cycle.mean()}")
  }

  for row in counted.tabulate(range_width: 50, mean_width: 50) {
    Console.print("Range {row.bin.range}+, mean {row.bin.mean}+: {row.total()} cycles")
  }

  Console.print("Damage: {counted.damage(curve).to_fixed(6)}")
  Console.print("Test history: {counted.shorten(curve).history}")
}
