// Under Goodman, a history that has reached the strength is given no damage.

import rainflow { ReachesStrength, count }
import ./fixtures { steel }

// Damage, its table and shortening all refuse the history, and name this peak.
fn check_refused(history: [Int], peak: Int) {
  (counted, curve) = (count(history), steel(:goodman(500)))
  overload = ReachesStrength { peak, strength: 500 }
  expect counted.damage(curve) fails ReachesStrength(fault) and fault == overload
  expect counted.tabulate_damage(curve) fails ReachesStrength(fault) and fault == overload
  expect counted.shorten(curve) fails ReachesStrength(fault) and fault == overload
  expect counted.shorten(curve, size: 0) fails ReachesStrength(fault) and fault == overload
}

test "a steady overload is refused, even if it's a lone sample" {
  check_refused([600, 601, 600], 601)
  check_refused([600, 600, 600], 600)
  check_refused([600], 600)
  check_refused([500], 500)
}

test "a steady load does no damage below the strength, or on a curve that has none" {
  expect count([499, 499]).damage(steel(:goodman(500))) == 0.0
  expect count([-600, -600]).damage(steel(:goodman(500))) == 0.0
  expect count([]).damage(steel(:goodman(500))) == 0.0
  expect count([600, 600, 600]).damage(steel(each(:swt, :uncorrected))) == 0.0
}
