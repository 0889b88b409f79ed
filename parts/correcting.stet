// Lets a swing's mean count toward its damage, by turning it into a swing around zero that wears
// the part as fast.

part of rainflow

// Goodman's correction takes the material's strength, in the history's units. Smith, Watson and
// Topper's takes nothing.
pub type Correction = uncorrected | goodman(Int) | swt

// Under Goodman's correction, a sample reached the strength, and would break the part at once.
pub data ReachesStrength { peak: Int, strength: Int }

ReachesStrength is Shown {
  fn text(self) -> Text {
    "a peak of {@peak} would break the part, whose strength is {@strength}"
  }
}

// The range of a swing around zero that does as much damage as this one, rounded up. It may be
// beyond the curve.
pub fn Curve.corrected_range(self, swing: Cycle) -> u64 fails ReachesStrength {
  claim fails == @is_broken_by(swing)
  claim if fails ReachesStrength(fault) {
    fault.peak == peak_of(swing) and @correction == :goodman(fault.strength)
  }

  claim if succeeds { result == @corrected_size(swing) }

  // Whatever the formulas say, a swing around zero is as the curve's points describe it, and a
  // steady pull never makes one look gentler.
  spec twice_mean = swing.start.value + swing.turn.value
  claim if succeeds and twice_mean == 0 { result == size_of(swing) }
  claim if succeeds and twice_mean > 0 { result >= size_of(swing) }

  if @correction is :goodman(strength) and swing.peak() >= strength {
    fail ReachesStrength { peak: swing.peak(), strength }
  }

  @corrected(swing)
}

// The number of cycles of this swing that a part lasts for, which is the life at its corrected
// range.
pub fn Curve.swing_life(self, swing: Cycle) -> F64 fails ReachesStrength | BeyondCurve {
  claim succeeds == @covers(swing)
  claim if fails ReachesStrength(fault) { @names_highest_peak(fault, [swing]) }
  claim if fails BeyondCurve(beyond) { @names_largest_range(beyond, [swing]) }
  claim if succeeds { identical(result, @life_at(@corrected_size(swing))) }

  @life(@corrected_range(swing))
}

fn Cycle.peak(self) -> Int { max(@start.value, @turn.value) }

// The corrected range of a swing that's known not to break the part.
inline fn Curve.corrected(self, swing: Cycle) -> u64 {
  proved require not @is_broken_by(swing)
  claim result == @corrected_size(swing)

  match @correction {
    :uncorrected => swing.range()
    :goodman(strength) => goodman_range(swing, strength)
    :swt => swt_range(swing)
  }
}

fn Curve.corrected_ranges(self, swings: [Cycle]) -> List<u64> {
  proved require every swing in swings { not @is_broken_by(swing) }
  claim result == swings.map(swing => @corrected_size(swing))

  // The loop is faster if it needn't ask which correction there is.
  if @correction is :uncorrected { return swings.map(swing => swing.range()) }
  swings.map(swing => @corrected(swing))
}

fn goodman_range(swing: Cycle, strength: Int) -> u64 {
  proved require peak_of(swing) < strength
  claim result == goodman_size(swing, strength)

  // The mean and the strength are both doubled, since a mean may end in a half.
  twice_mean = i128(swing.start.value) + swing.turn.value
  if twice_mean <= 0 { return swing.range() }
  twice_strength = 2 * u64(strength)
  mul_div_up(swing.range(), twice_strength, twice_strength - u64(twice_mean))
}

fn swt_range(swing: Cycle) -> u64 {
  claim result == swt_size(swing)

  if swing.peak() <= 0 { return 0 }
  geometric_mean_up(2 * u64(swing.peak()), swing.range())
}

// a * b / divisor, rounded up. The product can be too large for an i128.
fn mul_div_up(a: u64, b: u64, divisor: u64) -> u64 {
  proved require 0 < divisor and a <= divisor
  claim (result - 1) * divisor < a * b <= result * divisor

  product = u128.mul_wide(a, b)
  (quotient, remainder) = product.high.div_wide(product.low, divisor)
  if remainder == 0 { quotient } else { quotient + 1 }
}

// The square root of a * b, rounded up.
fn geometric_mean_up(a: u64, b: u64) -> u64 {
  claim is_root_up(result, a * b)
  claim terminates

  (less, more) = (min(a, b), max(a, b))
  if less == 0 { return 0 }

  // Floats can be thousands out, and one step of Newton's method brings that down to 1 or 2. The
  // root is between a and b, and is halved on the way so that it fits in an Int.
  half = ((F64(a) * F64(b)).sqrt() / 2.0).to_int_clamped(0)
  guess = (2 * u64(half)).clamp(less, more)
  var root = u64((i128(guess) + mul_div_up(less, more, guess)) / 2)

  product = u128.mul_wide(a, b)
  while u128.mul_wide(root, root).less(product) {
    // The larger of a and b is always enough, so the loop ends.
    invariant root <= more
    decreases more - root

    root += 1
  }

  while not u128.mul_wide(root - 1, root - 1).less(product) {
    decreases root

    root -= 1
  }

  root
}
