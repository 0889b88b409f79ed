// Why the smallest swings are the least damaging.

part of rainflow

proof fn floats_keep_order(less: u64, more: u64) {
  claim if less <= more < 1 << 63 { F64(less) <= F64(more) }
}

proof fn lives_fall_as_floats(curve: Curve, at: Int) {
  require 0 <= at < curve.points.size

  spec life = curve.points[at].life
  claim every i, point in curve.points {
    if curve.has_int_lives() {
      (if i <= at { F64(life) <= F64(point.life) })
        and (if i >= at { F64(point.life) <= F64(life) })
    }
  } by {
    floats_keep_order(life, point.life)
    floats_keep_order(point.life, life)
  }
}

proof fn life_never_rises(curve: Curve, smaller: u64, larger: u64) {
  require smaller <= larger <= curve.end(), curve.has_int_lives()
  claim curve.life(smaller) >= curve.life(larger) or curve.is_one_slope(smaller, larger)

  if curve.points.first_where(point => smaller <= point.range <= larger) is some(point) {
    prove curve.life(smaller) >= F64(point.life) >= curve.life(larger)
  } else if curve.points.find_where(point => point.range > larger) is some(i) and i > 0 {
    prove curve.life(smaller) >= F64(curve.points[i].life)
    prove curve.life(larger) >= F64(curve.points[i].life)
    prove curve.life(larger) <= F64(curve.points[i - 1].life)
  } else {
    prove curve.life(larger) >= F64(curve.points[0].life)
  }
}
