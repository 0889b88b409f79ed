# Notes

## Open questions
None.

## Rules that must always hold
1. Each turning point is in exactly one closed cycle or in the leftovers, and nothing else is.
2. No cycle that has closed is missed and left among the leftovers.
3. Counting in pieces and joining them gives the same cycles and leftovers as counting at once,
   wherever the cuts fall.
4. Every swing is in each table once, and in the damage once.
5. With any correction, shortening drops the least damaging cycles first, and loses no more damage
   than was allowed.
6. With any correction, shortening never removes the largest swing. A test history always has the
   swing between the recording's highest and lowest samples.
7. With any correction, a shortened history has just the cycles that were kept. Dropping some never
   makes new ones. A count that a caller built is refused if it would break this, and the count of a
   whole history is never refused for that.
8. Raising a swing to a higher mean, or widening it at either end, never makes it do less damage.
9. A corrected range is the exact one rounded up, for any samples and any strength.
10. A test history never has more points than the size that was asked for.
11. With a size, no cycle is dropped that there was room to keep.
12. Under Goodman, no damage is given for a history that has reached the strength, whether it's counted
    whole or watched piece by piece.
13. With an allowed loss of 1, a size is refused only if the leftovers alone are more than it.

## Other rules
**Counting**
- Every turning point is retained, and no small swings are filtered out before counting. After
  shortening, the retained points are the ones that weren't dropped.
- A run of equal samples is one point, at the position of its first.
- A swing that ties with the one before or after it still closes. Where equal swings overlap, the
  earliest that can close makes the cycle.
- The last leftover is the latest level, so more samples may move it.
- A restarted counter doesn't keep its positions, so a caller who wants to shorten has to save every
  turning point.
- A bin includes its lower edge, and begins at a multiple of its width. So a mean of -0.5 is in the
  bin that begins at -1.

**Curves and corrections**
- A curve needs two different points, and no range or life of 0. Its points may be repeated or in any
  order, but one range can't have two lives.
- A curve has one correction or none, and its points describe swings around zero. A swing's life is
  the curve's life at its corrected range, which the fatigue limit and the curve's end apply to.
- Goodman divides the range by 1 - mean / strength if the mean is above zero, even by a half. A
  strength below 1 is refused. If the points are at fault too, the refusal names their fault.
- Smith-Watson-Topper takes the square root of 2 × peak × range if the peak is above zero, and is 0
  otherwise.
- A swing that's beyond the curve is refused, since a guess there could make a part look safe. Its
  corrected range can still be asked for. For one that's too small, the curve's first line is
  extended, unless the caller says that such swings are harmless.
- Under Goodman, whatever needs the corrected range of a swing whose peak is at or above the strength
  is refused, whatever its mean. Damage, its table and shortening refuse any sample that high, even a
  lone or steady one. Valleys have no limit.

**Damage**
- Each swing between two leftovers counts as half a cycle, as in ASTM E1049.
- Damage is for one run of a history. If it's repeated, its leftovers close into whole cycles, so
  multiplying by the number of repeats can understate the wear.
- A refusal names the highest sample, or if none reaches the strength, the largest corrected range.
  It's of the count in that call, which for a monitor is the whole history so far.
- A monitor takes samples even after it has been refused. Only asking for its damage fails.
- The table of damage has the plain table's rows, by true range and mean, even those that are
  harmless. A row's damage comes from each swing's own life. It fails just as damage does.

**Shortening**
- It keeps 99% of the corrected damage, unless the caller says otherwise. It fails wherever damage
  does, and before it looks at whether a count fits together.
- Cycles go in order of corrected range, then of true range, then earliest first, and the dropped
  ones are listed in that order. If a caller has reordered a count's cycles, the earliest is the first
  in its list.
- Leftovers are never dropped, so a history that only builds up or dies away keeps all its turning
  points, even those whose swings are harmless.
- The largest swing is the one between the history's highest and lowest samples, whatever the
  correction, and is among the leftovers. A closed cycle that ties with it goes like any other.
- A count that a caller built doesn't fit together if a cycle is larger than every swing between its
  leftovers, even if that cycle could be dropped.
- The loss that's reported is never above 1, however rounding adds up.
- A size is the most points that the test history may have. With one, cycles go in the usual order
  until the history fits, and the rest stay, even if they're harmless.
- A size alone still allows only 1% to be lost, so a caller who wants a fit at any cost allows a loss
  of 1.
- If the history still doesn't fit when no more cycles may go, it's refused. The refusal names the
  size, and the fewest points that the allowed loss can reach. It comes after any refusal of a swing,
  and before the check that a count fits together.

**Mistakes**
- A bin width below 1, a `max_loss` outside 0 to 1, a negative size, a negative or NaN
  `closed_damage`, or more than 2^56 samples is the caller's mistake, and panics. A size may be as
  large as any Int.
