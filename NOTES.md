# Notes

## Open questions
SPEC.md leaves these open. Each says what the package does until the owner decides otherwise.

- **Do the leftovers do damage?** Each swing between two leftovers counts as half a cycle, as in
  ASTM E1049. The largest swing is always among them, so ignoring them would understate the wear.
- **Is a history run once, or over and over?** Once. If it's repeated, its leftovers close into
  whole cycles, so multiplying `damage` by the number of repeats can understate the wear. README.md's
  example does 0.000565 once, but 0.001065 for each repeat. A call for repeated histories could
  close the leftovers.
- **May shortening drop leftovers?** No, so a history that only builds up or dies away keeps all its
  turning points, even those whose swings are harmless. It could trim the small ones at each end.
- **Should a counter keep its positions across a restart?** It doesn't, so a caller who wants to
  shorten has to save every turning point. A counter could instead resume from its leftovers and
  its size.
- **What is "the largest swing"?** It's the one between the history's highest and lowest samples.
  Shortening also keeps every closed cycle of that same size, so it can't shorten a history whose
  swings are all alike.
- **How much is "nearly all" of the wear?** 99%, unless the caller says otherwise.
- **What about a swing that's off the curve?** One that's too large is refused, since a guess there
  could make a part look safe. For one that's too small, the curve's first line is extended, unless
  the caller says that such swings are harmless.
- **Which turning points are "retained"?** All of them. No small swings are filtered out before
  counting. After shortening, they're the ones that weren't dropped.

## Rules that must always hold
1. Each turning point is in exactly one closed cycle or in the leftovers, and nothing else is.
2. No cycle that has closed is missed and left among the leftovers.
3. Counting in pieces and joining them gives the same cycles and leftovers as counting at once,
   wherever the cuts fall.
4. Every swing is in the table once, and in the damage once.
5. Shortening drops the least damaging cycles first, and loses no more damage than was allowed.
6. Shortening never removes the largest swing.
7. A shortened history has just the cycles that were kept. Dropping some never makes new ones. A
   count that a caller built is refused if it would break this.

## Other rules
- A run of equal samples is one point, at the position of its first.
- A swing that ties with the one before or after it still closes. Where equal swings overlap, the
  earliest that can close makes the cycle.
- The last leftover is the latest level, so more samples may move it.
- A bin includes its lower edge, and begins at a multiple of its width. So a mean of -0.5 is in the
  bin that begins at -1.
- A curve needs two different points, and no range or life of 0. Its points may be repeated or in any
  order, but one range can't have two lives.
- Of cycles with the same range, shortening drops the earliest first. If a caller has reordered a
  count's cycles, that's the first in its list.
- A bin width below 1, a `max_loss` outside 0 to 1, or more than 2^56 samples is the caller's
  mistake, and panics.
