# rainflow
Metal parts, solder joints and batteries wear out by the swings that they go through, small ones riding on large. This Stet package takes a *history* of a load, as a list of whole numbers, and breaks it into those swings by rainflow counting. It can then tabulate the swings, estimate how much of a part's life they use up, and find a shorter history that does nearly as much damage on a test rig.

## Getting started
In your project, run `stet add DIR lab/rainflow`, where DIR is this folder. Each example on this page is a whole program, and is followed by what it prints. Save this one as example.stet, and run it with `stet run example.stet`.

```stet
import lab/rainflow { Curve, CurvePoint }

fn main() {
  // The part lasts for a million swings of 10, or a thousand swings of 100.
  curve = Curve([CurvePoint { range: 10, life: 1_000_000 }, CurvePoint { range: 100, life: 1000 }])

  counted = rainflow.count([0, 30, 70, 30, 60, 50, 100])
  for cycle in counted.cycles {
    Console.print("A cycle of {cycle.range()} around {cycle.mean()}")
  }

  for row in counted.tabulate(range_width: 50, mean_width: 50) {
    Console.print("Range {row.bin.range}+, mean {row.bin.mean}+: {row.total()} cycles")
  }

  Console.print("Damage: {counted.damage(curve).to_fixed(6)}")
  Console.print("Test history: {counted.shorten(curve).history}")
}
```

```text
A cycle of 40 around 50
A cycle of 10 around 55
Range 0+, mean 50+: 2 cycles
Range 100+, mean 50+: 0.5 cycles
Damage: 0.000565
Test history: [0, 70, 30, 100]
```

Here is what those calls do.

- **Counting** finds the *turning points*, which are the first sample, each peak and valley, and the last sample. A swing between two of them is a *closed cycle* if the swings before and after it are at least as large, once the smaller cycles have been taken out. That's the four-point rule, which gives the same totals for each range as the standard ASTM E1049.
- The turning points that are in no closed cycle are the *leftovers*. Each swing from one leftover to the next is a *half cycle*, and counts half as much in the tables and the damage. The history's largest swing is always one of them.
- A swing's *range* is its size from valley to peak, and its *mean* is the level halfway between them. **If your data gives amplitudes, double them.**
- A **curve** gives the part's *life* at each range, which is the number of cycles that it lasts for. It joins your points by straight lines on log-log axes, and a point where two lines meet is a *knee*.
- **Damage** is the share of the part's life that's used up, so the part is expected to fail at 1. By Miner's rule, each cycle uses 1 / its life.
- **Shortening** drops the least damaging cycles, and by default keeps at least 99% of the damage.

demo/main.stet does the same with a longer recording. In this folder, `stet run demo/main.stet` runs it.

## The calls
| Call | What it returns |
|-|-|
| `turning_points(history)` | The turning points, with their positions. |
| `count(history)` | A `Count` of the closed `cycles`, in the order that they start, and the `leftovers`. |
| `counted.half_cycles()`, `counted.largest_swing()` | The swings between the leftovers, and the largest range of any swing. |
| `counted.tabulate(range_width, mean_width)` | A row for each *bin*, or band of ranges and means, that has a swing in it. |
| `Curve(points, small_swings, correction)` | A curve. Its first line is extended to smaller swings, unless you pass `:harmless`. That makes its first point a *fatigue limit*, below which swings do no damage. It has no correction for the mean unless you pass one. |
| `curve.life(range)` | The life of a swing around zero, whatever the correction. |
| `curve.corrected_range(swing)`, `curve.swing_life(swing)` | One swing's range after the correction for its mean, and the life at that range. |
| `counted.damage(curve)` | The damage of one run of the history. |
| `counted.tabulate_damage(curve, range_width, mean_width)` | The rows of `tabulate`, each with the `damage` of its own swings. |
| `counted.shorten(curve, max_loss, size)` | A shorter `history`, the cycles that were `kept` and `dropped`, and the `loss`, which is the share of the damage that went with them. |
| `Counter()` | A counter for a history that's still arriving. Its `add(samples)` returns the cycles that they close, and it keeps only the `leftovers`. |
| `Monitor(curve, closed_damage)` | A counter with a curve. It has the same `add`, and its `damage()` is the damage so far. |
| `count_piece(samples)` | A `Piece`, which is one stretch of a history that's been counted by itself. |
| `join(pieces)` | The `Count` of those pieces, laid end to end. |

These are the ways that a call can fail.

| Failure | When it happens |
|-|-|
| `CurveError` | A new curve lacks two different points, has a range or life of 0, gives one range two lives, has life rising with range, or has a strength below 1. |
| `ReachesStrength` | Under Goodman's correction, a sample is at or above the strength, and would break the part at once. It names the highest `peak`, and comes before any other failure. |
| `BeyondCurve` | A swing's corrected range is beyond the curve's last point, where a guess could make a part look safe. It names the largest such `range`. |
| `DoesNotFit` | Shortening can't get down to the `size` without losing too much. It names that, and the `fewest_points` that it could reach. |
| `NotOneHistory` | You asked to shorten a `Count` that you built, and its cycles and leftovers don't fit together. |

Damage, its table, shortening and a monitor all refuse a history in the same way. A bin width below 1, a `max_loss` outside 0 to 1, a negative size, a negative or NaN `closed_damage`, or more than 2^56 samples is the caller's mistake, and panics.

## A history that repeats
**Multiplying the damage by the number of repeats can give only half the wear,** because the leftovers of one run close into whole cycles in the next. Add the history to a counter twice instead. The second call's cycles are those of one steady run, so multiply their damage.

```stet
import lab/rainflow { Count, Counter, Curve, CurvePoint }

fn main() {
  points = [CurvePoint { range: 10, life: 1_000_000_000 }, CurvePoint { range: 1000, life: 1000 }]
  curve = Curve(points)
  history = [500, 1000, 0, 500]
  Console.print("One run alone: {rainflow.count(history).damage(curve).to_fixed(6)}")

  var counter = Counter()
  _ = counter.add(history)
  steady = Count { cycles: counter.add(history) }
  Console.print("Each steady run: {steady.damage(curve).to_fixed(6)}")
}
```

```text
One run alone: 0.000625
Each steady run: 0.001000
```

## Correcting for the mean
A swing on top of a steady pull wears metal faster than the same swing around zero. A curve's points describe swings around zero, and its correction turns any other swing into a *corrected range*, whose life is read from the curve. With no correction, damage depends on the range alone.

| Correction | Corrected range | When it suits |
|-|-|-|
| `:goodman(strength)` | range / (1 − mean / strength) if the mean is above zero, even by a half, and otherwise the range | You know the material's tensile strength, in the history's units, and want a cautious answer. It gives no credit for compression. |
| `:swt` (Smith–Watson–Topper, or SWT) | √(2 × peak × range) if the peak is above zero, and otherwise 0 | You don't know the strength, or want credit for compression. It's a usual choice for aluminum alloys. It calls a swing that never pulls harmless, so avoid it where those do damage, as in welds with locked-in tension. |

```stet
import lab/rainflow { Curve, CurvePoint }

fn main() {
  points = [CurvePoint { range: 10, life: 1_000_000_000 }, CurvePoint { range: 1000, life: 1000 }]
  goodman = Curve(points, correction: :goodman(500))
  swt = Curve(points, correction: :swt)

  road = rainflow.count([-400, -200, -350, 400, 300, 450])
  Console.print("Uncorrected: {road.damage(Curve(points)).to_fixed(6)}")
  Console.print("Goodman: {road.damage(goodman).to_fixed(6)}")
  Console.print("SWT: {road.damage(swt).to_fixed(6)}")

  high = road.cycles[1]  // From 400 to 300
  Console.print("Corrected range: {goodman.corrected_range(high)} or {swt.corrected_range(high)}")

  for row in road.tabulate_damage(goodman, range_width: 500, mean_width: 500) {
    Console.print("Range {row.bin.range}+, mean {row.bin.mean}+: {row.damage.to_fixed(6)}")
  }

  Console.print("Test history: {road.shorten(goodman).history}")
}
```

```text
Uncorrected: 0.000311
Goodman: 0.000399
SWT: 0.000358
Corrected range: 334 or 283
Range 0+, mean -500+: 0.000003
Range 0+, mean 0+: 0.000037
Range 500+, mean 0+: 0.000358
Test history: [-400, 400, 300, 450]
```

Both corrections need zero to mean no load, and a pull to be positive. **Under SWT, a sensor whose sign is reversed can show no damage at all.** On the curve above, the history 0, 1000000, 0 is refused as far beyond the curve, yet 0, −1000000, 0 has a damage of 0.

**Corrected ranges are rounded up to whole numbers, so fine units are best.** In MPa, 2.1 becomes 3, and on this curve does nearly three times its damage. In kPa the rounding hardly shows.

The fatigue limit and the curve's end apply to the corrected range. Shortening goes by corrected damage, but its history still holds true samples, and both tables go by true range and mean.

## Shortening, and fitting a history to a rig
`shorten` drops closed cycles in order of corrected range, then of true range, then earliest first, and lists them in that order. It stops when one more would take the loss over `max_loss`. The leftovers always stay, and so the largest swing does.

If a rig has room for only so many points, pass that as the `size`. Cycles then go in the same order until the history fits, and no more go after that, even harmless ones. A cycle is two points, so the history may end up one point under the size.

```stet
import lab/rainflow { Curve, CurvePoint, DoesNotFit }

fn main() {
  points = [CurvePoint { range: 10, life: 1_000_000_000 }, CurvePoint { range: 1000, life: 1000 }]
  curve = Curve(points)
  counted = rainflow.count([0, 100, 60, 200, 190, 300, 280, 400, 200, 450])

  short = counted.shorten(curve, size: 8)
  Console.print("{short.history} loses {short.loss.to_fixed(8)}")

  // Two points are too few to keep 99% of the damage.
  _ = counted.shorten(curve, size: 2) catch DoesNotFit(misfit) {
    Console.print("It needs {misfit.fewest_points} points.")
  }

  tight = counted.shorten(curve, max_loss: 0.5, size: 2)
  Console.print("{tight.history} loses {tight.loss.to_fixed(4)}")
}
```

```text
[0, 100, 60, 300, 280, 400, 200, 450] loses 0.00001864
It needs 4 points.
[0, 450] loses 0.1505
```

**With a size, `max_loss` still applies, and is still 0.01 by default.** To fit whatever it costs, pass `max_loss: 1.0` and read the `loss`, which is never above 1. That only fails to fit if there's no room for the leftovers. Most histories have a few dozen, but in one that only builds up or dies away, every turning point is a leftover.

## Counting in pieces
A `Counter` takes a history as it arrives, and returns each cycle as it closes. A `Monitor` does the same, and gives the damage so far whenever you ask.

```stet
import lab/rainflow { Curve, CurvePoint, Monitor }

fn main() {
  points = [CurvePoint { range: 10, life: 1_000_000_000 }, CurvePoint { range: 1000, life: 1000 }]
  pieces: List<List<Int>> = [[0, 100, 0], [400, 0, 100, 0], [100, 0], [5000, 0, 100, 0]]

  var monitor = Monitor(Curve(points, correction: :goodman(500)))
  for samples in pieces {
    _ = monitor.add(samples)  // It returns the cycles that closed, if you want them.
    so_far = monitor.damage() catch refusal {
      Console.print("{refusal}")
      return
    }

    Console.print(so_far.to_fixed(7))
  }
}
```

```text
0.0000014
0.0002996
0.0003010
a peak of 5000 would break the part, whose strength is 500
```

The damage so far is what the whole history up to there would give, apart from rounding. Once it's refused, it stays refused. **Don't add up only the closed cycles,** since the largest swing, and so any overload, is always among the leftovers.

Pieces can also be counted apart, in any order or with `parallel.map`, and then joined in their true order.

```stet
import lab/rainflow

fn main() {
  pieces: List<List<Int>> = [[0, 30, 70], [30, 60], [50, 100]]
  counted = rainflow.join(pieces.map(samples => rainflow.count_piece(samples)))
  for cycle in counted.cycles {
    Console.print("From {cycle.start.value} to {cycle.turn.value}")
  }
}
```

```text
From 70 to 30
From 60 to 50
```

### Carrying on after a restart
Save the values of the counter's `leftovers`, and add them to a new counter first. Only the positions will differ, so the damage and the table come out right. A monitor's are in `monitor.counter.leftovers`. Save its `closed_damage` too, and begin again with `Monitor(curve, closed_damage)`.

`shorten` and `turning_points` go by position, so their `Count` needs all its cycles and its leftovers from one counter. If you'll use them after a restart, save the values of `Count { cycles, leftovers: counter.leftovers }.turning_points()` instead, where `cycles` is all those so far. The new counter then closes those cycles again. **So after a restart from all the turning points, any saved damage has to go back to 0,** or those cycles count twice.

## Size and speed
A sample can be any Int, and a history can have 2^56 of them. A `Count` takes 16 bytes for each turning point.

Ten million samples of noise take about 0.2 s to count, and a second or two to shorten, with any correction or size. Their table of damage takes about 0.4 s with wide bins, and up to about 5 s if every sample makes a row of its own. Asking a monitor for its damage changes nothing, and takes about 50 ns for each leftover.

## What's proved, and what's only tested
You can rely on these rules. They're proved for every history, curve and correction, for calls that return.

- **Counting loses nothing and misses nothing.** Each turning point is in exactly one closed cycle or in the leftovers. Each cycle really closes in the history, no two cross, and none is left among the leftovers.
- **Pieces give the same count.** Wherever a history is cut, `join` and a `Counter` find just the cycles and leftovers that `count` does.
- **Every swing is counted once,** in its own row of each table, and in the damage at the life that the curve gives for its corrected range.
- **A corrected range is exactly its formula's, rounded up.** Raising a swing or widening it never lowers that.
- **A curve, an overload or a swing beyond the curve is refused just when the table of failures says.** A monitor is refused just as its whole history would be.
- **Shortening drops cycles in its stated order, and its `loss` is their share of the damage.** That's never over `max_loss`. With no size, it drops all that it may.
- **A test history has just the swings that were kept,** and has the recording's highest and lowest levels. For a `Count` that you built, it's checked on every call that it has just those swings, and that the largest stays.
- **A size is never exceeded, and no cycle goes that there was room for.** `DoesNotFit` comes just when the same call with no size would keep more points than that.

These are only tested, mostly against a slow model in tests/model.tests.

- **The life on a sloping line of the curve,** including the extension to small swings. It's proved that each point has its own life, and, for lives below 2^63, that life never rises across a knee, a level stretch or a fatigue limit. That it follows a straight line and falls along it is only tested. So for two swings on one sloping line, it's only tested that the smaller corrected range does less damage, and on a curve of two points that's most pairs.
- **That rounding is small.** The proofs cover sums as floats add them up, so a loss of exactly `max_loss` may round up and be refused, unless that's 1. It's tested that the rows' damages add up to the total, and that a monitor's sum is the whole history's damage.
- That the totals are ASTM E1049's, which swing makes the cycle where equal ones overlap, and the values of `mean()` and `total()`.
- Carrying on after a restart, and finding a steady run by adding a history twice.

The proofs take some parts of Stet's own libraries on trust, such as 128-bit division. For their exact words, read the claims in parts/ and the laws in proofs/laws.stet, whose terms are defined in terms/.

## Working on the package
`stet prove --thorough` checks the proofs, and `stet test --thorough --scripts` runs the tests. Those include each example above, from demo/, and test/large.stet, which runs long histories of awkward shapes through the whole package. slow/many_cycles.stet shortens 149 million cycles, and is run by hand. NOTES.md has the rules that must always hold.
