# Notes

## Open questions
None.

## Rules that must always hold
**Counting**

1. Each turning point is in exactly one closed cycle or in the leftovers, and nothing else is. No
   cycle that has closed is left among the leftovers.
2. Counting in pieces and joining them gives the same cycles and leftovers as counting at once,
   wherever the cuts fall.

**Damage**

3. Every swing is in each table once, and in the damage once.
4. A corrected range is the exact one rounded up, for any samples and any strength.
5. Raising a swing to a higher mean, or widening it at either end, never makes it do less damage.
6. Under Goodman, nothing that has reached the strength is given a corrected range, a life or a
   damage. That goes for a swing's peak, whatever its mean, and for any sample of a history, even a
   lone or steady one, whether it's counted whole or watched piece by piece. Valleys have no limit.

**Shortening, with any correction**

7. The least damaging cycles go first, and no more damage is lost than was allowed.
8. The largest swing, which is the one between the recording's highest and lowest samples, always
   stays. It's among the leftovers, which are never dropped, even if they're harmless. A closed cycle
   that ties with it goes like any other.
9. A shortened history has just the cycles that were kept, and dropping some never makes new ones. A
   count that a caller built is refused if it would break this, or if it has a cycle that's larger
   than every swing between its leftovers, even one that could be dropped. The count of a whole
   history is never refused for either.
10. A test history never has more points than the size that was asked for, and no cycle is dropped
    that there was room to keep. With an allowed loss of 1, a size is refused only if the leftovers
    alone are more than it.

## Other rules
These are the ones that neither SPEC.md nor README.md gives.

**Counting**
- SPEC.md's "retained" turning points are all of them, since no small swings are filtered out. After
  shortening, they're the ones that weren't dropped.
- A run of equal samples is one point, at the position of its first.
- Where equal swings overlap, the earliest that can close makes the cycle.
- The last leftover is the latest level, so more samples may move it.
- A bin includes its lower edge, and begins at a multiple of its width. So a mean of -0.5 is in the
  bin that begins at -1.

**Curves and damage**
- A curve's points may be repeated or in any order. If both they and the strength are at fault, the
  refusal names the points' fault.
- A swing that's beyond the curve has no life, but its corrected range can still be asked for.
- The table of damage keeps a row even if all its swings are harmless.
- A monitor takes samples even after it has been refused. Only asking for its damage fails.

**Shortening**
- If a caller has reordered a count's cycles, the "earliest" of those that tie is the first in its
  list. The kept cycles are still listed in the order that they start.
- If several failures apply, a refused swing comes first, then `DoesNotFit`, then `NotOneHistory`.
- A size may be as large as any Int.
