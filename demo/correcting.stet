// README.md's example of correcting for the mean.

import rainflow { Curve, CurvePoint }

fn main() {
  points = [CurvePoint { range: 10, life: 1_000_000_000 }, CurvePoint { range: 1000, life: 1000 }]
  goodman = Curve(points, correction: :goodman(500))
  swt = Curve(points, correction: :swt)

  road = rainflow.count([-400, -200, -350, 400, 300, 450])
  Console.print("Uncorrected: {road.damage(Curve(points)).to_fixed(6)}")
  Console.print("Goodman: {road.damage(goodman).to_fixed(6)}")
  Console.print("SWT: {road.damage(swt).to_fixed(6)}")

  high = road.cycles[1]  // From 400 to 300
  Console.print("Corrected range: {goodman.corrected_range(high)} or {swt.corrected_range(high)}")

  for row in road.tabulate_damage(goodman, range_width: 500, mean_width: 500) {
    Console.print("Range {row.bin.range}+, mean {row.bin.mean}+: {row.damage.to_fixed(6)}")
  }

  Console.print("Test history: {road.shorten(goodman).history}")
}
