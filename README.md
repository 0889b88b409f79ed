# rainflow
Metal parts, solder joints and batteries wear out by the swings that they go through, small ones riding on large. This Stet package breaks a history of whole numbers into those swings by rainflow counting, tabulates them, estimates the damage that they do, and finds a shorter history that does nearly as much.

Add it with `stet add DIR lab/rainflow`, where DIR is this folder, and then:

```stet
import lab/rainflow { Curve, CurvePoint }

fn main() {
  // The part lasts for a million swings of 10, or a thousand swings of 100.
  curve = Curve([CurvePoint { range: 10, life: 1_000_000 }, CurvePoint { range: 100, life: 1000 }])

  counted = rainflow.count([0, 30, 70, 30, 60, 50, 100])
  for cycle in counted.cycles {
    Console.print("{cycle.range()} around {cycle.mean()}")  // 40 around 50, then 10 around 55
  }

  for row in counted.tabulate(range_width: 50, mean_width: 50) {
    Console.print("{row.bin.range}+ {row.bin.mean}+ {row.total()}")  // 0+ 50+ 2, then 100+ 50+ 0.5
  }

  Console.print(counted.damage(curve).to_fixed(6))  // 0.000565 of the part's life
  Console.print("{counted.shorten(curve).history}")  // [0, 70, 30, 100]
}
```

demo/main.stet does the same with a longer recording. Build it with `stet build demo/main.stet -o tmp/demo`.

| Call | What it returns |
|-|-|
| `turning_points(history)` | The first sample, each peak and valley, and the last sample, with their positions. |
| `count(history)` | A `Count` of the closed `cycles`, in the order that they start, and the `leftovers`. |
| `Curve(points, small_swings, correction)` | Life against range, in straight lines on log-log axes. The first line is extended to smaller swings, unless you pass `:harmless` for a fatigue limit. It fails if life rises with range. It has no correction for the mean unless you pass one. |
| `curve.life(range)` | The life of a swing around zero, whatever the correction. |
| `curve.corrected_range(swing)`, `curve.swing_life(swing)` | The corrected range of one cycle or half cycle, and the life at that range. |
| `counted.half_cycles()` | The swings between the leftovers. The table and the damage count each as half a cycle. |
| `counted.tabulate(range_width, mean_width)` | A row for each bin that has a swing in it. |
| `counted.damage(curve)` | The share of the part's life that's used up, by Miner's rule. It fails if a swing's corrected range is beyond the curve's last point, or if any sample reaches Goodman's strength. |
| `counted.tabulate_damage(curve, range_width, mean_width)` | The rows of `tabulate`, each with the `damage` of its own swings. It fails as `damage` does. |
| `counted.shorten(curve, max_loss, size)` | A shorter `history`, the cycles that were `kept` and `dropped`, and the `loss`, which is at most 0.01 of the damage by default. With a `size`, it stops as soon as the history has at most that many points. It fails as `damage` does, with `DoesNotFit` if it can't get down to the size, and with `NotOneHistory` if you built a `Count` whose points don't make its swings. |

**A range is from valley to peak.** If your curve gives amplitudes, double them. Damage is for running the history once: if it's repeated, the leftovers close too, and each repeat can do more. Cycles close by the four-point rule, which gives the same totals for each range as ASTM E1049.

## Correcting for the mean
A swing on top of a steady pull wears metal faster than the same swing around zero. A curve's points describe swings around zero, and its correction turns any other swing into a *corrected range*, whose life is read from the curve. With no correction, damage depends on the range alone.

| Correction | Corrected range | When it suits |
|-|-|-|
| `:goodman(strength)` | range / (1 − mean / strength) if the mean is above zero, and otherwise the range | You know the material's tensile strength, in the history's units, and want a cautious answer. It gives no credit for compression. |
| `:swt` (Smith–Watson–Topper) | √(2 × peak × range) if the peak is above zero, and otherwise 0 | You don't know the strength, or want credit for compression. It's a usual choice for aluminum alloys. It calls a swing that never pulls harmless, so avoid it where those do damage, as in welds with locked-in tension. |

```stet
points = [CurvePoint { range: 10, life: 1_000_000_000 }, CurvePoint { range: 1000, life: 1000 }]
goodman = Curve(points, correction: :goodman(500))
swt = Curve(points, correction: :swt)

road = rainflow.count([-400, -200, -350, 400, 300, 450])
Console.print(road.damage(Curve(points)).to_fixed(6))  // 0.000311
Console.print(road.damage(goodman).to_fixed(6))  // 0.000399
Console.print(road.damage(swt).to_fixed(6))  // 0.000358

high = road.cycles[1]  // From 400 to 300
Console.print("{goodman.corrected_range(high)} or {swt.corrected_range(high)}")  // 334 or 283

for row in road.tabulate_damage(goodman, range_width: 500, mean_width: 500) {
  // 0+ -500+ 0.000003, then 0+ 0+ 0.000037, then 500+ 0+ 0.000358
  Console.print("{row.bin.range}+ {row.bin.mean}+ {row.damage.to_fixed(6)}")
}

Console.print("{road.shorten(goodman).history}")  // [-400, 400, 300, 450]
```

**Corrected ranges are rounded up to whole numbers, so fine units are best.** In MPa, 2.1 becomes 3, and on this curve does nearly three times its damage. In kPa the rounding hardly shows. Both corrections need zero to mean no load, and a pull to be positive.

The fatigue limit and the curve's end apply to the corrected range, and `BeyondCurve` names the largest one. Under Goodman, a sample at or above the strength would break the part at once, even if the load never moves. That fails first, with `ReachesStrength`, whose `peak` is the highest sample. Shortening goes by corrected damage, but its history still holds true samples, and both tables go by true range and mean.

## Fitting a history to a rig
Give `shorten` a `size`, which is the most points that the rig has room for. Cycles go in the usual order until the history fits, and no more go after that, even harmless ones. A cycle is two points, so the history may end up one point under the size.

```stet
curve = Curve([CurvePoint { range: 10, life: 1_000_000_000 }, CurvePoint { range: 1000, life: 1000 }])
counted = rainflow.count([0, 100, 60, 200, 190, 300, 280, 400, 200, 450])

short = counted.shorten(curve, size: 8)
Console.print("{short.history}")  // [0, 100, 60, 300, 280, 400, 200, 450]
Console.print(short.loss.to_fixed(8))  // 0.00001864

// Two points are too few to keep 99% of the damage.
_ = counted.shorten(curve, size: 2) catch rainflow.DoesNotFit(misfit) {
  Console.print("It needs {misfit.fewest_points} points.")  // It needs 4 points.
}

tight = counted.shorten(curve, max_loss: 0.5, size: 2)
Console.print("{tight.history} loses {tight.loss.to_fixed(4)}")  // [0, 450] loses 0.1505
```

**`max_loss` still applies, and is still 0.01 by default.** If the history can't fit within that, the call fails with `DoesNotFit`, which names the `fewest_points` that it could reach. To fit whatever it costs, pass `max_loss: 1.0` and read the `loss`. That only fails to fit if there's no room for the leftovers, which always stay. They have the largest swing, and a closed cycle that ties with it goes like any other.

## Counting in pieces
A `Counter` takes a history as it arrives. Its `add` returns each cycle as it closes, and it keeps only the `leftovers`. A `Monitor` is a counter with a curve, and gives the *damage so far* whenever you ask.

```stet
fn main() {
  points = [CurvePoint { range: 10, life: 1_000_000_000 }, CurvePoint { range: 1000, life: 1000 }]
  pieces: List<List<Int>> = [[0, 100, 0], [400, 0, 100, 0], [100, 0], [5000, 0, 100, 0]]

  var monitor = rainflow.Monitor(Curve(points, correction: :goodman(500)))
  for samples in pieces {
    _ = monitor.add(samples)  // It returns the cycles that closed, if you want them.
    so_far = monitor.damage() catch refusal {
      Console.print("{refusal}")  // a peak of 5000 would break the part, whose strength is 500
      return
    }

    Console.print(so_far.to_fixed(7))  // 0.0000014, then 0.0002996, then 0.0003010
  }
}
```

The damage so far is what the whole history up to there would give, apart from rounding, and it's refused in just the same way. Once it's refused, it stays refused. **Don't add up only the closed cycles,** since the largest swing, and so any overload, is always among the leftovers.

Asking changes nothing, and takes about 50 ns for each leftover. Most histories have a few dozen, but one that only builds up or dies away keeps all its turning points.

To carry on after a restart, save the leftovers' values, and add them to a new counter first. Only the positions will differ, so the damage and the table come out right. For a monitor, they're in `monitor.counter.leftovers`. Save its `closed_damage` too, and begin again with `Monitor(curve, closed_damage)`.

`shorten` and `turning_points` go by position, so their `Count` needs all its cycles and its leftovers from one counter. If you'll use them after a restart, save the values of `Count { cycles, leftovers: counter.leftovers }.turning_points()` instead, where `cycles` is all those so far. The new counter then closes those cycles again.

Pieces can also be counted apart, in any order or with `parallel.map`, and then joined in their true order. Here `pieces` is a list of lists of samples.

```stet
counted = rainflow.join(pieces.map(samples => rainflow.count_piece(samples)))
```

A sample can be any Int, and a history can have 2^56 of them. Ten million samples of noise take about 0.2 s to count and about a second or less to shorten, with any correction or size. Their table of damage takes about 0.4 s with wide bins, and up to about 5 s if every sample makes a row of its own. A `Count` takes 16 bytes for each turning point.

## What's proved, and what's tested
The proofs cover every history, curve and correction, for calls that return. They take some parts of Stet's own libraries on trust, such as 128-bit division.

**The life that's read from a sloping line of the curve is only tested.** So the rules about damage are proved for whatever lives the curve gives. That a larger corrected range never lasts longer is proved across knees, level stretches and fatigue limits, if the curve's lives are below 2^63. It's only tested for two ranges inside one sloping line, or on its extension to small swings. On a curve of two points, that's most pairs of swings.

**Proved of counting**
- `turning_points` returns each turning point once, in order, and nothing else.
- `count` puts each turning point in exactly one closed cycle or in the leftovers, and uses no other sample.
- Each cycle is really closed: the history goes from its `start` to its `turn` and back to the level of its start, without passing either on the way. The swing that leads to its start is at least as large as the cycle.
- Cycles never cross: two are either apart, or one is nested in the other. No leftover is inside a cycle.
- No cycle is missed: no swing between leftovers has one at least as large on each side.
- The history's highest and lowest levels are among the leftovers, and `largest_swing()` is the distance between them.
- Wherever a history is cut, `join` returns just what `count` does, with the same positions and in the same order. A `Counter` gives the same cycles and leftovers too, though its cycles come in the order that they close.
- Each row of the table has just the cycles and half cycles in its bin, and the rows add up to all of them. They're in order, none is empty, and no bin has two.

**Proved of curves and damage**
- A `Curve` holds just the points and the correction that it was given, ends at their largest range, and gives each point's own life there. Below a fatigue limit, life is infinite.
- A curve is refused just when it lacks two different points, has a range or life of 0, gives one range two lives, has life rising with range, or has a strength below 1. The refusal names a fault that's really there.
- A corrected range is exactly its formula's, rounded up. It's the true range if the mean is zero, and is at least that if the mean is above zero. `swing_life` is the curve's life at the corrected range.
- Raising a swing, or widening it at either end, never lowers its corrected range. So it never lengthens its life, though on one sloping line that's only tested.
- `damage` adds up 1 / life for each cycle, and half of that for each half cycle, with the life at its corrected range.
- The table of damage has just the rows of `tabulate`. Each row's damage is the same sum, over the swings in its bin.
- `damage`, `tabulate_damage` and `shorten` fail with `ReachesStrength` just when a sample of the history reaches Goodman's strength, and name the highest. For a `Count` that you built, that's a point of its cycles or leftovers. Otherwise they fail with `BeyondCurve` just when a corrected range is beyond the curve, and name the largest.
- A `Monitor`'s damage is refused just when that of all its samples would be, with the same failure. Otherwise it's the damage of the leftovers plus that of each piece's closed cycles.

**Proved of shortening**
- `shorten` either keeps or drops each cycle. Its history is the kept cycles' points and all the leftovers, in order.
- Counting that history again finds just the kept cycles and the leftovers. That's proved for the count of a whole history, with its cycles in any order. For any other `Count` it's checked on every call, which fails with `NotOneHistory` if it isn't so.
- It drops and lists cycles in order of corrected range and then of true range, and keeps none that should have gone sooner. If the cycles are in `count`'s order, the earliest of those that tie goes first.
- So it never drops a cycle while it keeps a less damaging one, though on one sloping line that's only tested.
- Its `loss` is the dropped cycles' share of the damage, and is at most `max_loss`. With no size, it stops only where the next cycle would take the loss over that.
- The test history has the recording's highest and lowest levels, and so the swing between them. For a `Count` that you built, it's checked on every call that the largest swing stays.
- With a size, the history never has more points than that. If any cycle was dropped, there's no room for two more points.
- Unless a swing is refused, it fails with `DoesNotFit` just when the same call with no size would keep more points than the size. The failure names both numbers.
- With a `max_loss` of 1, that's just when the leftovers alone are more than the size, and with no size every closed cycle goes.

**Only tested**
- Which swing makes the cycle where equal ones overlap, and that the totals are ASTM E1049's. The tests compare whole counts with a slow model, on every short history of a few levels and on generated ones, and with the standard's method and example.
- That life follows a straight line on log-log axes, between two points and on the extension, and falls along it. The tests use curves with knees, level stretches and fatigue limits, and known power laws with points at any spacing. They allow for rounding.
- That rounding is small. The damage and the `loss` are proved as floats add them up, with the `loss` stopping at 1. So below 1, a loss of exactly `max_loss` may round up and be refused.
- That the rows' damages add up to the total, that a monitor's sum is the whole history's damage apart from rounding, and the values of `mean()` and `total()`.
- That a new `Counter` or `Monitor` can carry on from an old one's leftovers, and that saved turning points shorten as the whole history would.

**Checked at run time:** a bin width below 1, a `max_loss` outside 0 to 1, a negative size, a negative or NaN `closed_damage`, or more than 2^56 samples panics.

test/large.stet runs long histories of awkward shapes through counting, both tables, damage, a monitor and shortening, with each correction, and with and without a size. slow/many_cycles.stet shortens 149 million cycles, and is run by hand.
