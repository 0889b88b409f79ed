# Reviews

## 2027-01-09, at cb1239c
One small bug, which needs an extreme input. Nothing else went against SPEC.md, README.md or NOTES.md.

Below, *steel* is the curve with a life of 1,000,000,000 at range 10 and of 1,000 at range 1,000.

### What was tried
All of it ran in an outside project that added the package with `stet add`, apart from test/large.stet.
- 100,000 generated cases against a separate model, with exact fractions and 60-digit logarithms. They
  had many ties, samples at both ends of an Int, knees, level stretches, fatigue limits, each
  correction, and sizes from 0 to the largest Int. Counts, ASTM totals, joins, restarted counters,
  damage, its table, shortening and refusals all agreed, the floats to 11 digits.
- Each example in README.md, which prints what it says.
- Ten million samples: test/large.stet's shapes, samples that are multiples of 2^32 or 2^52, pieces
  of one sample, and a curve of a million points. Shortening took about 2 s at most, and a table of
  ten million rows took 6 s.

### Bug
**1. `max_loss: 1.0` can refuse a size that has room for all the points that must stay.**
- Input: 0, 500 repeated 149,000,000 times, and then 0, 501. Count it (this used a `Counter`), and
  call `shorten(steel, max_loss: 1.0, size: 2)`. It needs a machine with plenty of memory: this one
  had 24 GB.
- Right answer: the history 0, 501, with a loss just under 1. Those are the only leftovers, and every
  cycle is smaller than that swing. README.md says that a loss of 1 "only fails to fit if there's no
  room for the leftovers and the cycles as large as the largest swing".
- What it did: it failed with `DoesNotFit { size: 2, fewest_points: 4 }`. A size of 4 works, and so
  does a size of 2 with 10,000,000 repeats.

### For the owner to decide
Each of these follows README.md or NOTES.md, but could hurt a user.
1. **A recording that often reaches both its extremes can't be fitted to a rig at any loss,** since
   every cycle that ties with the largest swing stays. That rule was settled before there were sizes,
   and SPEC.md asks only that the largest swing stay. With steel, `max_loss: 1.0` and `size: 4096`:

   | History | Refused, needing |
   |-|-|
   | Ten million samples of noise from -500 to 500 | 9,925 points |
   | The same, clipped at ±480 as by a saturated sensor | 210,603 points |
   | A lap of 2,000 random samples, run 3,000 times | 12,010 points |
   | 0, 500 repeated 5,000 times | 10,000 points, yet it fits if its last sample is 501 |

   May the tied cycles go when a size needs it? The leftovers would still hold the largest swing.
2. **A size alone allows only 1% loss,** which is NOTES.md's open question. That noise with just
   `size: 4096` is refused, needing 4,558,733 points. The refusal doesn't say whether a larger loss
   would help, and here none would.
3. **A steady load above Goodman's strength does no damage, and isn't refused.** With a strength of
   500, the history 600, 600, 600 gives 0. A lone sample was settled that way, and a flat recording of
   any length counts as one, though a part under that load would break.
4. **Rounding can refuse a loss that's exactly what was allowed.** Take a curve with a life of 1,000 at
   ranges 1 and 1,000, and 0, 5 repeated 99 times and then 0, 9, 0. Each cycle is exactly 1% of the
   damage, yet `max_loss: 0.5, size: 101` is refused, needing 103 points. It errs on the safe side.

## 2027-01-09, at 0477f7c
No new bug. The code is as it was for the review above, so its bug and its four cases still stand.
*Steel* is the same curve.

### What was tried
This review looked where that one didn't, with callers that aren't committed.
- 60,000 histories built from a known answer, by planting up to 5,000 cycles in known leftovers, and
  adding ties, flat stretches and samples on slopes. Counting found just what was planted.
- Those histories with one thing changed: reversed, negated, shifted, counted by a counter that had
  been copied, joined to themselves, or given a greater strength or loss. Also shortening in two steps,
  asking again with an answer's own loss or size, and running the test history three times over.
- Two million counts that a caller had altered, with cycles or leftovers added, repeated, removed or
  reordered. None panicked, and each that was shortened had the damage that it said.
- Shortening with no size, against 4c7850a, from before there were sizes. On ten million samples, with
  three shapes and each correction, the answers were the same, and so were the times, within noise.
- Five billion samples through one `Counter`, in under 14 MB and with the right positions. Eight million
  samples in nine patterns meant to upset a sort or a hash, where no call took 2 s.
- Three million pairs of neighboring ranges on sloping lines, where life never rose. Also a line so
  steep that its extension overflows a float.
- A caller's `stet test`, `stet release` and `stet prove deps`. JavaScript and WebAssembly builds printed
  just what the native one did for 3,000 histories, with samples out to the ends of an Int.
- A negative size, a bin width below 1, and a `max_loss` that's NaN or just over 1, which all panic.

### For the owner to decide
Each of these follows README.md or NOTES.md, but could hurt a user. The first three make a part look
safer than it is.
1. **A counter's running total misses an overload until the recording ends.** README.md's loop adds the
   leftovers only after the last piece, and the largest swing is always among them. With steel and a
   Goodman strength of 500, the piece 0, 100, 0, 5000, 0, 100, 0, 100, 0 adds 0.000004 and isn't
   refused. Only the line after the loop fails, which a monitor that keeps running never reaches.
   Should README.md show how to get the damage so far?
2. **Under SWT, a history that never pulls is harmless at any size.** With steel, 0, -1,000,000, 0 does
   0 damage and isn't refused, though its range is a thousand times the curve's end. So a sensor whose
   sign is reversed can pass with no warning. With `max_loss: 0.0`, the history 0, -900, -1, -800, -2,
   -700, -3, -901, 0 shortens to 0, -901, 0.
3. **Damage times the number of repeats can be half the true wear.** With steel, 1,000 times the damage
   of 500, 1000, 0, 500 is 0.625, yet running it 1,000 times does 0.9996. For 0, 1000 it's 0.5 against
   0.9995. The owner has settled that damage is for one run, but README.md doesn't say how large the
   gap can be.
4. **A long ring-down can't be fitted to a rig at any loss,** since leftovers never go. That too was
   settled before there were sizes. Take 10,000 samples of alternating sign, of size 400,000 ×
   e^(-i / 1000), rounded, and steel with its ranges times 1,000 and `:harmless`. With `max_loss: 1.0,
   size: 4096` it's refused, needing 7,420 points, though the first 4,096 do 99.9997% of the damage.
   With one more sample of 400,000 at the end, it fits, and loses 0.0003%.
5. **Restarting from saved turning points counts their damage twice, if the running total is kept
   too.** README.md says that the new counter closes those cycles again, but not that the total must
   then go back to 0. One restart halfway through 200,000 samples of noise gave 1.50 times the damage.
6. **`BeyondCurve` can name a swing that isn't in the history.** With steel and SWT, 2000, 2300 is
   refused as "a swing of 1175 is beyond the curve, which ends at 1000". The only swing is 300, and the
   message doesn't say that 1175 is its corrected range.
