// Counts ten minutes of stress in a trailer's bracket, and makes a short test from them.

import rainflow { Curve, CurvePoint }
import random

// Stress in MPa, 100 times a second: a payload, a slow sway, road noise and the odd pothole.
fn recording() -> List<Int> {
  var rng = random.new(7), history = List<Int>()
  for tick in 0..60_000 {
    payload = if 15_000 <= tick < 45_000 { 90 } else { 30 }
    sway = (tick % 160 - 80).abs() / 4
    pothole = if rng.below(500) == 0 { rng.below(241) - 120 } else { 0 }
    history.push(payload + sway + rng.below(9) + pothole)
  }

  history
}

fn main() {
  // A welded steel joint, whose curve flattens below 52 MPa.
  curve = Curve([
    CurvePoint { range: 29, life: 100_000_000 },
    CurvePoint { range: 52, life: 5_000_000 },
    CurvePoint { range: 415, life: 10_000 },
  ])

  history = recording()
  counted = rainflow.count(history)
  Console.print(
    "{history.size} samples have {counted.cycles.size} closed cycles and {counted.leftovers.size} leftovers."
  )

  Console.print("\n  range    mean   cycles")
  for row in counted.tabulate(range_width: 100, mean_width: 50) {
    (range, mean) = ("{row.bin.range}+", "{row.bin.mean}+")
    Console.print("{range.pad_start(7)} {mean.pad_start(7)} {row.total().to_fixed(1).pad_start(8)}")
  }

  damage = counted.damage(curve)
  Console.print("\nThey use up {(100.0 * damage).to_fixed(4)}% of the bracket's life.")

  short = counted.shorten(curve)
  Console.print(
    "A test of {short.history.size} points does {(100.0 * (1.0 - short.loss)).to_fixed(1)}% of that damage."
  )
}
