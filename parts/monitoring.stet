// Keeps track of the damage of a history that's still arriving.

part of rainflow

pub type Damage = F64 where it >= 0.0

// Counts a history as it arrives, and keeps only the leftovers and the damage of the cycles that
// have closed. That's infinite once the curve has refused one of them.
pub type Monitor { curve: Curve, pub readonly counter: Counter, pub readonly closed_damage: F64 }

// To carry on after a restart, pass the old monitor's `closed_damage`, and then add the values of
// its counter's leftovers.
pub fn Monitor.new(take curve: Curve, closed_damage: Damage = 0.0) -> Monitor {
  claim identical(result.curve, curve) and result.counter.history.is_empty()
  claim identical(result.closed_damage, closed_damage)

  Monitor { curve, counter: Counter(), closed_damage }
}

// Counts the next samples, and returns the cycles that they close, as a Counter does.
pub fn Monitor.add(edit self, samples: [Int]) -> List<Cycle> {
  claim identical(@curve, old @curve) and @counter.history == old @counter.history + samples
  claim paired(@counter.history).closed == paired(old @counter.history).closed + result
  claim if Count { cycles: result }.damage(@curve) returns added {
    identical(@closed_damage, old @closed_damage + added)
  }

  closed = Count { cycles: @counter.add(samples) }

  // If a cycle is refused, `damage` fails from now on, and names the worst of the whole history.
  @closed_damage += closed.damage(@curve) catch _ { F64.infinity() }
  closed.cycles
}

// The damage so far, which is what a count of the whole history would give, apart from rounding. It
// fails just as that would, since no closed cycle is higher or wider than the largest swing, and
// that's among the leftovers.
pub fn Monitor.damage(self) -> F64 fails ReachesStrength | BeyondCurve {
  claim if succeeds {
    Count { leftovers: @counter.leftovers }.damage(@curve) returns open
      and identical(result, @closed_damage + open)
  }

  @closed_damage + Count { leftovers: @counter.leftovers }.damage(@curve)
}
