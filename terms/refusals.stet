// Terms for when a curve refuses a swing, a count or a history, and for what its failure names.
// They take a curve's `end` and a count's `half_cycles` as given.

part of rainflow

// A load that's held at each point, as a swing of no range. That does no damage, but its peak can
// still break the part.
pub spec fn held(points: [Point]) -> [Cycle] {
  points.map(point => Cycle { start: point, turn: point })
}

// All that a count puts a part through, any of which can get it refused. The leftovers are here as
// held loads too, since a history that never moves has no half cycle, and may still be too high.
pub spec fn Count.loads(self) -> [Cycle] { @cycles + @half_cycles() + held(@leftovers) }

pub spec fn Curve.is_broken_by(self, swing: Cycle) -> Bool {
  @correction is :goodman(strength) and peak_of(swing) >= strength
}

// The curve gives a life for this swing.
pub spec fn Curve.covers(self, swing: Cycle) -> Bool {
  not @is_broken_by(swing) and @corrected_size(swing) <= @end()
}

pub spec fn Curve.covers_all(self, swings: [Cycle]) -> Bool {
  every swing in swings { @covers(swing) }
}

// The failure names the curve's strength, and the highest peak, which reaches it.
pub spec fn Curve.names_highest_peak(self, fault: ReachesStrength, swings: [Cycle]) -> Bool {
  @correction == :goodman(fault.strength)
    and fault.peak >= fault.strength
    and (any swing in swings { peak_of(swing) == fault.peak })
    and every swing in swings { peak_of(swing) <= fault.peak }
}

// No swing breaks the part. The failure names the curve's end, and the largest corrected range,
// which is beyond it.
pub spec fn Curve.names_largest_range(self, beyond: BeyondCurve, swings: [Cycle]) -> Bool {
  beyond.curve_end == @end()
    and beyond.range > beyond.curve_end
    and (any swing in swings { @corrected_size(swing) == beyond.range })
    and every swing in swings {
      not @is_broken_by(swing) and @corrected_size(swing) <= beyond.range
    }
}

spec fn Curve.is_overloaded_by(self, history: [Int]) -> Bool {
  @correction is :goodman(strength) and any sample in history { sample >= strength }
}

spec fn Curve.names_highest_sample(self, fault: ReachesStrength, history: [Int]) -> Bool {
  @correction == :goodman(fault.strength)
    and history.has(fault.peak)
    and every sample in history { sample <= fault.peak }
}
