# Reviews

## 2027-01-09, at cb1239c
One small bug, which needs an extreme input. Nothing else went against SPEC.md, README.md or NOTES.md.

Below, *steel* is the curve with a life of 1,000,000,000 at range 10 and of 1,000 at range 1,000.

### What was tried
All of it ran in an outside project that added the package with `stet add`, apart from test/large.stet.
- 100,000 generated cases against a separate model, with exact fractions and 60-digit logarithms. They
  had many ties, samples at both ends of an Int, knees, level stretches, fatigue limits, each
  correction, and sizes from 0 to the largest Int. Counts, ASTM totals, joins, restarted counters,
  damage, its table, shortening and refusals all agreed, the floats to 11 digits.
- Each example in README.md, which prints what it says.
- Ten million samples: test/large.stet's shapes, samples that are multiples of 2^32 or 2^52, pieces
  of one sample, and a curve of a million points. Shortening took about 2 s at most, and a table of
  ten million rows took 6 s.

### Bug
**1. `max_loss: 1.0` can refuse a size that has room for all the points that must stay.**
- Input: 0, 500 repeated 149,000,000 times, and then 0, 501. Count it (this used a `Counter`), and
  call `shorten(steel, max_loss: 1.0, size: 2)`. It needs a machine with plenty of memory: this one
  had 24 GB.
- Right answer: the history 0, 501, with a loss just under 1. Those are the only leftovers, and every
  cycle is smaller than that swing. README.md says that a loss of 1 "only fails to fit if there's no
  room for the leftovers and the cycles as large as the largest swing".
- What it did: it failed with `DoesNotFit { size: 2, fewest_points: 4 }`. A size of 4 works, and so
  does a size of 2 with 10,000,000 repeats.

### For the owner to decide
Each of these follows README.md or NOTES.md, but could hurt a user.
1. **A recording that often reaches both its extremes can't be fitted to a rig at any loss,** since
   every cycle that ties with the largest swing stays. That rule was settled before there were sizes,
   and SPEC.md asks only that the largest swing stay. With steel, `max_loss: 1.0` and `size: 4096`:

   | History | Refused, needing |
   |-|-|
   | Ten million samples of noise from -500 to 500 | 9,925 points |
   | The same, clipped at ±480 as by a saturated sensor | 210,603 points |
   | A lap of 2,000 random samples, run 3,000 times | 12,010 points |
   | 0, 500 repeated 5,000 times | 10,000 points, yet it fits if its last sample is 501 |

   May the tied cycles go when a size needs it? The leftovers would still hold the largest swing.
2. **A size alone allows only 1% loss,** which is NOTES.md's open question. That noise with just
   `size: 4096` is refused, needing 4,558,733 points. The refusal doesn't say whether a larger loss
   would help, and here none would.
3. **A steady load above Goodman's strength does no damage, and isn't refused.** With a strength of
   500, the history 600, 600, 600 gives 0. A lone sample was settled that way, and a flat recording of
   any length counts as one, though a part under that load would break.
4. **Rounding can refuse a loss that's exactly what was allowed.** Take a curve with a life of 1,000 at
   ranges 1 and 1,000, and 0, 5 repeated 99 times and then 0, 9, 0. Each cycle is exactly 1% of the
   damage, yet `max_loss: 0.5, size: 101` is refused, needing 103 points. It errs on the safe side.
