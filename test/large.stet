// Runs long histories of awkward shapes through the whole package, and prints how long each job
// took. An argument sets the number of samples.

import parallel
import rainflow { BinWidth, Correction, Count, Counter, Curve, CurvePoint, Cycle, Monitor }
import random

type Shape =
  | noise
  | wide_noise
  | walk
  | slow_wave
  | constant_amplitude
  | ring_down
  | spiral_in_and_out

data Mismatch { what: Text }

fn check(holds: Bool, what: Str) {
  if not holds { fail Mismatch { what } }
}

fn history_of(shape: Shape, size: Size) -> List<Int> {
  var rng = random.new(1), level = 0, history = List<Int>()
  for at in 0..size {
    side = if at % 2 == 0 { 1 } else { -1 }
    level = match shape {
      :noise => rng.below(1024)
      :wide_noise => rng.below(1 << 40)
      :walk => level + rng.below(21) - 10
      :slow_wave => (at % 2000 - 1000).abs()
      :constant_amplitude => side
      :ring_down => side * (size - at)
      :spiral_in_and_out => side * (size / 2 - at).abs()
    }

    history.push(level)
  }

  history
}

fn levels(swings: [Cycle]) -> List<(Int, Int)> {
  swings.map(swing => (swing.start.value, swing.turn.value))
}

// Returns the milliseconds since the last lap.
fn lap(edit since: MonotonicTime) -> Int {
  now = Clock.monotonic()
  (now - replace(edit since, now)).ms()
}

fn try_shape(shape: Shape, size: Size) {
  history = history_of(shape, size)
  var since = Clock.monotonic(), report = "{shape.name.pad_end(18)}"

  counted = rainflow.count(history)
  report.add(" count {lap(edit since)}")

  var counter = Counter(), closed = 0
  for chunk in history.chunks(4096) { closed += counter.add(chunk).size }
  report.add(", counter {lap(edit since)}")

  joined = rainflow.join(
    parallel.map(history.chunks(100_003).list(), chunk => rainflow.count_piece(chunk))
  )
  report.add(", join {lap(edit since)}")

  width = Int(counted.largest_swing() / 64) + 1
  rows = counted.tabulate(width, width)
  Console.print("{report}, table {lap(edit since)} ms")

  check(joined == counted, "the joined pieces")
  check(closed == counted.cycles.size and counter.leftovers == counted.leftovers, "the counter")
  check(counted.turning_points() == rainflow.turning_points(history), "the turning points")
  check(rows.sum(row => row.cycles) == closed, "the table")

  strength = max(history.max() else 0, 0) + 1
  for correction in [Correction.uncorrected, :goodman(strength), :swt] {
    try_correction(history, counted, correction, width)
  }
}

fn try_correction(history: [Int], counted: Count, correction: Correction, width: BinWidth) {
  points = [CurvePoint { range: 1, life: 1 << 62 }, CurvePoint { range: 1 << 40, life: 1 }]

  // A corrected range can be twice the highest peak.
  curve = Curve(points + [CurvePoint { range: 1 << 41, life: 1 }], correction: correction)
  var since = Clock.monotonic(), report = "  {correction}".pad_end(26)

  damage = counted.damage(curve)
  report.add(" damage {lap(edit since)}")

  var monitor = Monitor(curve), so_far = 0.0
  for chunk in history.chunks(history.size / 10 + 1) {
    _ = monitor.add(chunk)
    so_far = monitor.damage()
  }

  report.add(", monitor {lap(edit since)}")

  rows = counted.tabulate_damage(curve, width, width)
  report.add(", table {lap(edit since)}")

  short = counted.shorten(curve)
  report.add(", shorten {lap(edit since)}")

  // The rig has room for half of what that dropped.
  size = short.history.size + short.dropped.size
  fitted = counted.shorten(curve, size: size)
  Console.print("{report}, fit {lap(edit since)} ms")

  var in_rows = 0.0
  for row in rows { in_rows += row.damage }
  check(in_rows.is_near(damage, 1e-9 * damage), "the table of damage")
  check(so_far.is_near(damage, 1e-9 * damage), "the damage so far")
  recount = rainflow.count(short.history)
  check(levels(recount.cycles) == levels(short.kept.cycles), "the recounted cycles")
  check(levels(recount.half_cycles()) == levels(counted.half_cycles()), "the recounted leftovers")
  kept_damage = recount.damage(curve)
  check(short.loss <= 0.01 and (kept_damage / damage).is_near(1.0 - short.loss, 1e-9), "the loss")
  check(
    short.history.max() == history.max() and short.history.min() == history.min(),
    "the extremes",
  )

  check(size - 1 <= fitted.history.size <= size, "the fitted size")
  check(counted.shorten(curve, 1.0, counted.leftovers.size).kept.cycles.is_empty(), "a loss of 1")
  check(fitted.dropped == short.dropped[..fitted.dropped.size], "the fitted order")
}

fn main() {
  size = match Env.args() {
    [] => 1_000_000
    [arg] => arg.to_int() else panic("the argument is a number of samples")
    else => panic("there's at most one argument")
  }

  for shape in Shape.all { try_shape(shape, size) }
}
