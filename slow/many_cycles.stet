// Shortens 149 million cycles to two points. Their shares of the damage are so small that rounding
// takes the sum past 1. It needs about 10 GB, so the gate doesn't run it. To do so:
//
//   stet build slow/many_cycles.stet -o tmp/many_cycles && tmp/many_cycles

import rainflow { Count, Counter, Curve, CurvePoint, Cycle }

fn main() -> u8 {
  steel =
    Curve([CurvePoint { range: 10, life: 1_000_000_000 }, CurvePoint { range: 1000, life: 1000 }])
  laps = List.filled_by(2000, at => at % 2 * 500)
  var counter = Counter(), cycles = List<Cycle>()
  for _ in 0..149_000 { cycles += counter.add(laps) }
  cycles += counter.add([0, 501])

  short = Count { cycles, leftovers: counter.leftovers }.shorten(steel, max_loss: 1.0, size: 2)
  Console.print("{short.history} loses {short.loss}")
  if short.history == [0, 501] and 0.999_999 <= short.loss <= 1.0 { 0 } else { 1 }
}
