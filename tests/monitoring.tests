// The damage so far, of a history that's watched piece by piece.

import rainflow { BeyondCurve, Correction, Count, Counter, Curve, CurvePoint, ReachesStrength }
import ./model { Answer, Chart, Level, steel }

// The damage after the last of these pieces, as README.md's example has it while it's running.
fn damage_so_far(pieces: [List<Int>], curve: Curve) -> F64 {
  var counter = Counter(), damage = 0.0
  for samples in pieces {
    damage += Count { cycles: counter.add(samples) }.damage(curve)
  }

  damage
}

test "an overload is refused in the piece that has it" {
  expect damage_so_far(
    [[0, 100, 0, 5000, 0, 100, 0, 100, 0]],
    steel(:goodman(500)),
  ) fails ReachesStrength { peak: 5000, strength: 500 }
  expect damage_so_far([[600, 600, 600]], steel(:goodman(500))) fails ReachesStrength {
    peak: 600,
    strength: 500,
  }

  expect damage_so_far([[500]], steel(:goodman(500))) fails ReachesStrength {
    peak: 500,
    strength: 500,
  }
}

test "the damage so far has the swings that haven't closed" {
  curve = steel(:goodman(500))
  pieces: List<List<Int>> = [[0, 100, 0], [400, 0, 100, 0], [100, 0], [5000, 0, 100, 0]]
  expect damage_so_far([], curve) == 0.0
  expect damage_so_far(pieces[..1], curve).to_fixed(9) == "0.000001405"
  expect damage_so_far(pieces[..2], curve).to_fixed(7) == "0.0002996"
  expect damage_so_far(pieces[..3], curve).to_fixed(7) == "0.0003010"
  expect damage_so_far(pieces, curve) fails ReachesStrength { peak: 5000, strength: 500 }
}

fn answer_so_far(pieces: [List<Int>], curve: Curve) -> Answer {
  damage = damage_so_far(pieces, curve) catch e {
    return match e {
      ReachesStrength(fault) => :broken(fault)
      BeyondCurve(beyond) => :beyond(beyond)
    }
  }

  :damage(damage)
}

// Asks after every piece, and carries on after a refusal.
fn check_watching(pieces: [List<Int>], chart: Chart) {
  var history = List<Int>()
  for at, piece in pieces {
    history += piece
    (watched, whole) = (answer_so_far(pieces[..at + 1], chart.curve()), chart.answer(history))
    if whole is :damage(expected) {
      expect watched is :damage(damage) and damage.is_near(expected, 1e-12 * expected)
    } else {
      expect watched == whole
    }
  }
}

fn chart_to(end: u64, correction: Correction) -> Chart {
  points = [CurvePoint { range: 1, life: 9000 }, CurvePoint { range: end, life: 7 }]
  Chart { points, small_swings: :extended, correction }
}

// Some histories of Levels go beyond these, and some don't.
type Strength = Int where 1 <= it <= 4
type End = u64 where 2 <= it <= 12

test "after every piece, the damage or the refusal is the whole history's" (
  levels: List<List<Level>>,
  strength: Strength,
  end: End,
) {
  for correction in [Correction.uncorrected, :goodman(strength), :swt] {
    check_watching(levels.map(piece => model.history_of(piece)), chart_to(end, correction))
  }
}

test "every small history can be watched in pieces of any size" {
  chart = chart_to(3, each(:uncorrected, :goodman(2), :swt))
  for levels in model.small_histories(5, 5) {
    history = levels.map(level => level - 1)
    for size in [1, 2, 5] {
      check_watching(history.chunks(size).map(piece => copy piece), chart)
    }
  }
}
