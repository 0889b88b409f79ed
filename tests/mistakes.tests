// An argument that's outside its type is the caller's mistake, and panics.

import rainflow { Monitor, count }
import sim
import tasks
import ./fixtures { road, steel }

fn check_panics<R: Copy + Owned, E: Copy>(mistake: concurrent fn() -> R fails E) {
  sim.allow_panics(1)
  expect tasks.isolated(() => mistake()) fails tasks.StopReport { reason: :panic, .. }
}

test "a range width of 0 is the caller's mistake" {
  width = each(0, -1)
  check_panics(() => count(road).tabulate(range_width: width))
}

test "a mean width of 0 is the caller's mistake" {
  width = each(0, -1)
  check_panics(() => count(road).tabulate_damage(steel(:uncorrected), mean_width: width))
}

test "an allowed loss that isn't from 0 to 1 is the caller's mistake" {
  max_loss = each(1.5, -0.1, 0.0 / 0.0)
  check_panics(() => count(road).shorten(steel(:uncorrected), max_loss))
}

test "a negative size is the caller's mistake" {
  size = each(-1, Int.min_value())
  check_panics(() => count(road).shorten(steel(:uncorrected), size: size))
}

test "a closed damage that's negative or NaN is the caller's mistake" {
  closed_damage = each(-1.0, 0.0 / 0.0)
  check_panics(() => Monitor(steel(:uncorrected), closed_damage))
}
