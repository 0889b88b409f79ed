// The damage so far, of a history that's watched piece by piece.

import rainflow { Count, Counter, Curve, ReachesStrength }
import ./model { steel }

// The damage after the last of these pieces, as README.md's example has it while it's running.
fn damage_so_far(pieces: [List<Int>], curve: Curve) -> F64 {
  var counter = Counter(), damage = 0.0
  for samples in pieces {
    damage += Count { cycles: counter.add(samples) }.damage(curve)
  }

  damage
}

test "an overload is refused in the piece that has it" {
  expect damage_so_far(
    [[0, 100, 0, 5000, 0, 100, 0, 100, 0]],
    steel(:goodman(500)),
  ) fails ReachesStrength { peak: 5000, strength: 500 }
  expect damage_so_far([[600, 600, 600]], steel(:goodman(500))) fails ReachesStrength {
    peak: 600,
    strength: 500,
  }

  expect damage_so_far([[500]], steel(:goodman(500))) fails ReachesStrength {
    peak: 500,
    strength: 500,
  }
}

test "the damage so far has the swings that haven't closed" {
  curve = steel(:goodman(500))
  pieces: List<List<Int>> = [[0, 100, 0], [400, 0, 100, 0], [100, 0], [5000, 0, 100, 0]]
  expect damage_so_far([], curve) == 0.0
  expect damage_so_far(pieces[..1], curve).to_fixed(9) == "0.000001405"
  expect damage_so_far(pieces[..2], curve).to_fixed(7) == "0.0002996"
  expect damage_so_far(pieces[..3], curve).to_fixed(7) == "0.0003010"
  expect damage_so_far(pieces, curve) fails ReachesStrength { peak: 5000, strength: 500 }
}
