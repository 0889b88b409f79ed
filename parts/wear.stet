// Estimates wear from a curve of life against swing size, by Miner's rule.

part of rainflow

// A part lasts for `life` cycles of this range. That's from valley to peak, and not the amplitude.
pub data CurvePoint { range: u64, life: u64 }

// What a curve says about swings smaller than its first point's. Either its first line is extended
// to them, or that point is a fatigue limit, below which they're harmless.
pub type SmallSwings = extended | harmless

// Life against swing size, as straight lines between points on log-log axes. The points
// describe swings around zero, and the correction says how other swings compare with those.
pub type Curve { points: List<CurvePoint>, small_swings: SmallSwings, correction: Correction }
  where points.size >= 2
  claim every point in @points { point.range > 0 and point.life > 0 }
  claim has_sound_strength(@correction)

  // From each point to any later one, the range rises and the life doesn't.
  claim every j in 0..@points.size {
    every i in 0..j {
      @points[i].range < @points[j].range and @points[i].life >= @points[j].life
    }
  }

// A case that holds a number gives the range of the point that's at fault.
pub type CurveError =
  | too_few_points
  | zero_range
  | zero_life(u64)
  | two_lives(u64)
  | life_rises(u64)
  | strength_below_one

CurveError is Shown {
  fn text(self) -> Text {
    match self {
      :too_few_points => "a curve needs at least two different points"
      :zero_range => "a curve can't have a point at range 0"
      :zero_life(range) => "the life at range {range} is 0"
      :two_lives(range) => "range {range} has two different lives"
      :life_rises(range) => "the life at range {range} is longer than at a smaller range"
      :strength_below_one => "a strength has to be at least 1"
    }
  }
}

// A swing's corrected range was larger than any on the curve. Life tends to fall faster there than
// the curve's last line would say, so a guess could make a part look safe.
pub data BeyondCurve { range: u64, curve_end: u64 }

BeyondCurve is Shown {
  fn text(self) -> Text {
    "a range of {@range}, after any correction for the mean, is beyond the curve, which ends at {@curve_end}"
  }
}

// The points may be in any order. Life may not rise with range, or the smallest cycles wouldn't be
// the least damaging.
pub fn Curve.new(
  points: [CurvePoint],
  small_swings: SmallSwings = :extended,
  correction: Correction = :uncorrected,
) -> Curve fails CurveError {
  claim succeeds == (makes_a_curve(points) and has_sound_strength(correction))
  claim if fails CurveError(fault) { has_fault(points, correction, fault) }

  // The curve holds just what it was given.
  claim if succeeds {
    (every point in points { result.points.has(point) })
      and (every point in result.points { points.has(point) })
      and result.small_swings == small_swings
      and result.correction == correction
  }

  var ordered = points.sorted_by(point => point.range)
  ordered.dedup()
  if ordered.size < 2 { fail :too_few_points }
  for i, point in ordered {
    if point.range == 0 { fail :zero_range }
    if point.life == 0 { fail :zero_life(point.range) }
    if i > 0 and point.range == ordered[i - 1].range { fail :two_lives(point.range) }
    if i > 0 and point.life > ordered[i - 1].life { fail :life_rises(point.range) }
  }

  prove every j in 0..ordered.size {
    every i in 0..j {
      ordered[i].range < ordered[j].range and ordered[i].life >= ordered[j].life
    }
  }

  if correction is :goodman(strength) and strength < 1 { fail :strength_below_one }
  Curve { points: ordered, small_swings, correction }
}

// The largest range that the curve gives a life for.
pub fn Curve.end(self) -> u64 {
  claim every point in @points { point.range <= result }
  claim any point in @points { point.range == result }

  @points[@points.size - 1].range
}

// The number of cycles of this range that a part lasts for, which is infinite if they're harmless.
// They're taken to be around zero, so the correction plays no part.
pub fn Curve.life(self, range: u64) -> F64 fails BeyondCurve {
  claim fails == (range > @end())
  claim if fails BeyondCurve(beyond) { beyond.range == range and beyond.curve_end == @end() }
  claim every point in @points {
    if point.range == range { succeeds and identical(result, F64(point.life)) }
  }

  claim if @is_harmless(range) { succeeds and identical(result, F64.infinity()) }

  // A swing lasts no longer than at any smaller point, and no less than at any larger one.
  claim if succeeds and @has_int_lives() {
    every point in @points {
      (if point.range <= range { result <= F64(point.life) })
        and (if point.range >= range { result >= F64(point.life) })
    }
  }

  next = @points.partition_point(point => point.range < range)
  above = @points.get(next) else fail BeyondCurve { range, curve_end: @end() }
  proof lives_fall_as_floats(self, next)
  if above.range == range { return F64(above.life) }

  if next > 0 {
    proof lives_fall_as_floats(self, next - 1)
    below = @points[next - 1]
    return kept_between(life_on_line(below, above, range), F64(above.life), F64(below.life))
  }

  if range == 0 or @small_swings is :harmless { return F64.infinity() }
  kept_between(life_on_line(above, @points[1], range), F64(above.life), F64.infinity())
}

// Rounding can take a line just past the life at its end, and a swing there would then do more
// damage than a larger one.
fn kept_between(life: F64, shortest: F64, longest: F64) -> F64 {
  claim if shortest <= longest { shortest <= result <= longest }
  claim if shortest <= life <= longest { result == life }

  life.max_ignoring_nan(shortest).min_ignoring_nan(longest)
}

fn life_on_line(first: CurvePoint, second: CurvePoint, range: u64) -> F64 {
  fraction = log_ratio(range, first.range) / log_ratio(second.range, first.range)
  F64(first.life) * (fraction * log_ratio(second.life, first.life)).exp()
}

// ln(a / b). It subtracts first, since a quotient of floats loses the difference between two close
// numbers.
fn log_ratio(a: u64, b: u64) -> F64 {
  if a >= b { (F64(a - b) / F64(b)).log1p() } else { -(F64(b - a) / F64(a)).log1p() }
}

// The share of a part's life that these swings use up, so that it's expected to fail at 1. Each
// cycle uses 1 / the life at its corrected range, and each half cycle half of that. The order of
// the cycles makes no difference, even to the rounding.
pub fn Count.damage(self, curve: Curve) -> F64 fails ReachesStrength | BeyondCurve {
  // This is when a count is refused, here and wherever else a curve is asked about one. A failure
  // names the worst load, which tells the caller how strong the part has to be, or how far the
  // curve has to reach.
  claim succeeds == curve.covers_all(@loads())
  claim if fails ReachesStrength(fault) { curve.names_highest_peak(fault, @loads()) }
  claim if fails BeyondCurve(beyond) { curve.names_largest_range(beyond, @loads()) }

  // Each cycle counts once, and each half cycle half as much.
  claim if succeeds {
    identical(
      result,
      damage_below(curve.end() + 1, @cycles, curve)
        + damage_below(curve.end() + 1, @half_cycles(), curve) / 2.0,
    )
  }

  halves = @checked_half_cycles(curve)
  curve.damage_of(@cycles) + curve.damage_of(halves) / 2.0
}

// Refuses the whole count, as `damage` says, or else returns its half cycles. Both the check and
// its callers need those, and a long history that dies away has too many to build twice.
inline fn Count.checked_half_cycles(self, curve: Curve) -> List<Cycle>
    fails ReachesStrength | BeyondCurve {
  if curve.correction is :goodman(strength) {
    peak = @highest_level()
    if peak >= strength { fail ReachesStrength { peak, strength } }
  }

  halves = @half_cycles()
  range = max(curve.largest_corrected(@cycles), curve.largest_corrected(halves))
  if range > curve.end() { fail BeyondCurve { range, curve_end: curve.end() } }
  halves
}

// It's 0 if no point is above that, and so is below any strength. It reads the leftovers and not
// the half cycles, since a history that never moves has none of those.
fn Count.highest_level(self) -> Int {
  claim every load in @loads() { peak_of(load) <= result }
  claim result == 0 or any load in @loads() { peak_of(load) == result }

  var highest = 0
  for cycle in @cycles { highest = max(highest, cycle.peak()) }
  for point in @leftovers { highest = max(highest, point.value) }
  highest
}

inline fn Curve.largest_corrected(self, swings: [Cycle]) -> u64 {
  proved require every swing in swings { not @is_broken_by(swing) }
  claim every swing in swings { @corrected_size(swing) <= result }
  claim result == 0 or any swing in swings { @corrected_size(swing) == result }

  if @correction is :uncorrected { return largest_range(swings) }
  var largest: u64 = 0
  for swing in swings { largest = max(largest, @corrected(swing)) }
  largest
}

fn Curve.damage_of(self, cycles: [Cycle]) -> F64 fails BeyondCurve {
  proved require @covers_all(cycles)
  claim succeeds and identical(result, damage_below(@end() + 1, cycles, self))

  var ranges = @corrected_ranges(cycles), damage = 0.0
  numbers.sort_u64s(edit ranges)
  runs = ranges.chunks_by(range => range)
  proof runs_gather_sizes(ranges, cycles, self)
  for at, alike in runs {
    invariant after_runs(runs, at) <= @end() + 1
    invariant identical(damage, damage_below(after_runs(runs, at), cycles, self))

    proof skipping_sizes(after_runs(runs, at), alike[0], cycles, self)
    damage += F64(alike.size) / @life(alike[0])
  }

  proof skipping_sizes(after_runs(runs, runs.size), @end() + 1, cycles, self)
  damage
}
