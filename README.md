# rainflow
Metal parts, solder joints and batteries wear out by the swings that they go through, small ones riding on large. This Stet package breaks a history of whole numbers into those swings by rainflow counting, tabulates them, estimates the damage that they do, and finds a shorter history that does nearly as much.

Add it with `stet add DIR lab/rainflow`, where DIR is this folder, and then:

```stet
import lab/rainflow { Curve, CurvePoint }

fn main() {
  // The part lasts for a million swings of 10, or a thousand swings of 100.
  curve = Curve([CurvePoint { range: 10, life: 1_000_000 }, CurvePoint { range: 100, life: 1000 }])

  counted = rainflow.count([0, 30, 70, 30, 60, 50, 100])
  for cycle in counted.cycles {
    Console.print("{cycle.range()} around {cycle.mean()}")  // 40 around 50, then 10 around 55
  }

  for row in counted.tabulate(range_width: 50, mean_width: 50) {
    Console.print("{row.bin.range}+ {row.bin.mean}+ {row.total()}")  // 0+ 50+ 2, then 100+ 50+ 0.5
  }

  Console.print(counted.damage(curve).to_fixed(6))  // 0.000565 of the part's life
  Console.print("{counted.shorten(curve).history}")  // [0, 70, 30, 100]
}
```

demo/main.stet does the same with a longer recording. Build it with `stet build demo/main.stet -o tmp/demo`.

| Call | What it returns |
|-|-|
| `turning_points(history)` | The first sample, each peak and valley, and the last sample, with their positions. |
| `count(history)` | A `Count` of the closed `cycles`, in the order that they start, and the `leftovers`. |
| `Curve(points, small_swings)` | Life against range, in straight lines on log-log axes. The first line is extended to smaller swings, unless you pass `:harmless` for a fatigue limit. It fails if life rises with range. |
| `counted.half_cycles()` | The swings between the leftovers. The table and the damage count each as half a cycle. |
| `counted.tabulate(range_width, mean_width)` | A row for each bin that has a swing in it. |
| `counted.damage(curve)` | The share of the part's life that's used up, by Miner's rule. It fails if a swing is beyond the curve's last point. |
| `counted.shorten(curve, max_loss)` | A shorter `history`, the cycles that were `kept` and `dropped`, and the `loss`, which is at most 0.01 of the damage by default. It fails as `damage` does, and with `NotOneHistory` if you built a `Count` whose points don't make its swings. |

**A range is from valley to peak.** If your curve gives amplitudes, double them. Damage depends on the range alone, with no correction for the mean. It's the damage of running the history once: if it's repeated, the leftovers close too, and each repeat can do more. Cycles close by the four-point rule, which gives the same totals for each range as ASTM E1049.

## Counting in pieces
A `Counter` takes a history as it arrives, returns each cycle as it closes, and keeps only the leftovers. Here `pieces` is a list of lists of samples.

```stet
var counter = rainflow.Counter(), damage = 0.0
for samples in pieces { damage += rainflow.Count { cycles: counter.add(samples) }.damage(curve) }
damage += rainflow.Count { leftovers: counter.leftovers }.damage(curve)
```

To carry on after a restart, save the leftovers' values, and add them to a new counter first. Only the positions will differ, so the damage and the table come out right.

`shorten` and `turning_points` go by position, so their `Count` needs all its cycles and its leftovers from one counter. If you'll use them after a restart, save the values of `Count { cycles, leftovers: counter.leftovers }.turning_points()` instead, where `cycles` is all those so far. The new counter then closes those cycles again.

Pieces can also be counted apart, in any order or with `parallel.map`, and then joined in their true order.

```stet
counted = rainflow.join(pieces.map(samples => rainflow.count_piece(samples)))
```

A sample can be any Int, and a history can have 2^56 of them. Ten million samples of noise take about 0.2 s to count and under a second to shorten. A `Count` takes 16 bytes for each turning point.

## What's proved, and what's tested
The proofs cover every history and curve, for calls that return.

**Proved of counting**
- `turning_points` returns each turning point once, in order, and nothing else.
- `count` puts each turning point in exactly one closed cycle or in the leftovers, and uses no other sample.
- Each cycle is really closed. The history comes to its start from the level of its turn or beyond. It then goes to the turn and comes back to the level of the start, and stays between the two until it's back.
- Two cycles are apart, or one starts and ends on the other's way out or way back. No leftover is inside a cycle.
- It misses no cycle: no swing between leftovers has one at least as large on each side.
- The history's highest and lowest levels are among the leftovers, and `largest_swing()` is the distance between them.
- Wherever a history is cut, `join` returns just what `count` does, with the same positions and in the same order. A `Counter` gives the same cycles and leftovers too.
- Each row of the table has just the cycles and half cycles in its bin, and the rows add up to all of them. They're in order, none is empty, and no bin has two.

**Proved of curves and damage**
- A `Curve` holds just the points that it was given, ends at their largest range, and gives each point's own life there. Below a fatigue limit, life is infinite.
- A curve is refused just when it lacks two different points, has a range or life of 0, gives one range two lives, or has life rising with range. The refusal names a fault that's really there.
- `damage` counts each cycle once and each half cycle as a half, over the life that the curve gives for its range.
- `damage` and `shorten` fail with `BeyondCurve` just when a swing is beyond the curve.

**Proved of shortening**
- `shorten` either keeps or drops each cycle. Its history is the kept cycles' points and all the leftovers, in order.
- Counting that history finds just the kept cycles and the leftovers, made of the same points and in the same order. That's checked on every call, which fails with `NotOneHistory` otherwise. The check is proved to pass for the count of a whole history, with its cycles in any order.
- It never drops a cycle while it keeps a smaller one. If the cycles are in `count`'s order, it never drops one while it keeps an earlier one of the same size.
- It never drops a cycle while it keeps a less damaging one, across any knee, level stretch or fatigue limit. This leaves out two cycles that are both inside one sloping line or both on the extension to small swings, and any curve with a life of 2^63 or more.
- Its `loss` is the dropped cycles' share of the damage, as floats add it up, and is at most `max_loss`. It stops only where the next cycle would lose more than that, or is as large as the largest swing.
- It drops nothing as large as the largest swing, and the highest and lowest levels stay.

**Only tested**
- Which swing makes the cycle where equal ones overlap, and that the totals are ASTM E1049's. The tests compare whole counts with a slow model, on every short history of a few levels and on generated ones, and with the standard's method and example.
- That life follows a straight line between two points and on the extension, and the order of damage in the cases left out above. The tests use curves with knees, level stretches and fatigue limits, and known power laws with points at any spacing. They allow for rounding.
- That rounding in the damage and the `loss` is small, and the values of `mean()` and `total()`.
- That a new `Counter` can carry on from an old one's leftovers, and that saved turning points shorten as the whole history would.

**Checked at run time:** a bin width below 1, a `max_loss` outside 0 to 1, or more than 2^56 samples panics.

test/large.stet runs long histories of awkward shapes through every call.
