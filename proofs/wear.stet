// Why the smallest swings are the least damaging, and why each is in the damage once.

part of rainflow

proof fn floats_keep_order(less: u64, more: u64) {
  claim if less <= more < 1 << 63 { F64(less) <= F64(more) }
}

proof fn lives_fall_as_floats(curve: Curve, at: Int) {
  require 0 <= at < curve.points.size

  spec life = curve.points[at].life
  claim every i, point in curve.points {
    if curve.has_int_lives() {
      (if i <= at { F64(life) <= F64(point.life) })
        and (if i >= at { F64(point.life) <= F64(life) })
    }
  } by {
    floats_keep_order(life, point.life)
  }
}

// Unless two ranges are on one slope, there's a point or a level stretch between their lives.
proof fn lives_fall(curve: Curve, less: Int, more: Int) {
  claim if 0 <= less <= more <= curve.end() and curve.has_int_lives() {
    curve.life_at(less) >= curve.life_at(more) or curve.is_one_slope(less, more)
  }
}

// The smallest size that's above those of the first few runs.
spec fn after_runs(runs: [List<u64>], done: Int) -> Int {
  if 0 < done <= runs.size and runs[done - 1].size > 0 { runs[done - 1][0] + 1 } else { 0 }
}

proof fn skipping_sizes(from: Int, to: Int, swings: [Cycle], curve: Curve) {
  require 0 <= from <= to, swings.size <= 1 << 56
  require every swing in swings { not (from <= curve.corrected_size(swing) < to) }
  claim identical(damage_below(to, swings, curve), damage_below(from, swings, curve))
  decreases to

  if from < to { skipping_sizes(from, to - 1, swings, curve) }
}

proof fn sorted_runs(ranges: [u64]) {
  require ranges.sorted((a, b) => a < b)

  spec runs = ranges.chunks_by(range => range)
  claim every run in runs { run.size == ranges.count_of(run[0]) }
  claim every j in 0..runs.size {
    every i in 0..j { runs[i][0] < runs[j][0] }
  }

  claim every range in ranges {
    any run in runs { run[0] == range }
  }

  decreases ranges.size

  if ranges.size > 0 {
    first = runs[0]
    rest = ranges[first.size..]
    sorted_runs(rest)
    prove runs == [first] + rest.chunks_by(range => range)
    prove ranges == first + rest
    prove every range in first { range == ranges[0] }
    prove every range in rest { range > ranges[0] }
    prove first.count_of(ranges[0]) == first.size
    prove rest.count_of(ranges[0]) == 0
    prove every run in rest.chunks_by(range => range) {
      run[0] > ranges[0] and first.count_of(run[0]) == 0
    }
  }
}

proof fn runs_gather_sizes(ranges: [u64], swings: [Cycle], curve: Curve) {
  require ranges.sorted((a, b) => a < b), curve.covers_all(swings)
  require is_permutation(ranges, swings.map(swing => u64(curve.corrected_size(swing))))

  spec runs = ranges.chunks_by(range => range)
  claim every run in runs {
    run.size == swings.count(swing => curve.corrected_size(swing) == run[0])
  }

  claim every at, run in runs { after_runs(runs, at) <= run[0] }
  claim every at, run in runs {
    every swing in swings {
      not (after_runs(runs, at) <= curve.corrected_size(swing) < run[0])
    }
  }

  claim every swing in swings { curve.corrected_size(swing) < after_runs(runs, runs.size) }

  sorted_runs(ranges)
  prove every swing in swings {
    any run in runs { run[0] == curve.corrected_size(swing) }
  }
}
