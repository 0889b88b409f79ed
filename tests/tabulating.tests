// The table of swings, and the table of damage.

import rainflow { Bin, BinWidth, Count, Cycle, Row, count }
import ./fixtures { astm_history, curve_of, road, steel }
import ./generators { Sketch, wide_history_of }
import ./model

fn cells(rows: [Row]) -> List<(Int, Int, F64)> {
  rows.map(row => (Int(row.bin.range), Int(row.bin.mean), row.total()))
}

test "the example in ASTM E1049, with a bin for each whole number" {
  expect cells(count(astm_history).tabulate())
    == [(3, -1, 0.5), (4, -1, 0.5), (4, 1, 1.0), (6, 1, 0.5), (8, 0, 0.5), (8, 1, 0.5), (9, 0, 0.5)]
}

test "wider bins gather cycles and half cycles together" {
  expect cells(count(astm_history).tabulate(range_width: 4, mean_width: 10))
    == [(0, -10, 0.5), (4, -10, 0.5), (4, 0, 1.5), (8, 0, 1.5)]
}

test "a history with no swings has no rows" { expect count([3, 3]).tabulate().is_empty() }

test "the lowest bin may begin below any Int" {
  low = Int.min_value()
  expect count([low, low + 1]).tabulate(mean_width: 3)[0].bin
    == Bin { range: 1, mean: i128(low) - 1 }
}

fn is_in(cycle: Cycle, bin: Bin, range_width: Int, mean_width: Int) -> Bool {
  sum = i128(cycle.start.value) + cycle.turn.value
  bin.range <= model.range_of(cycle) < i128(bin.range) + range_width
    and 2 * bin.mean <= sum < 2 * (bin.mean + mean_width)
}

test "each swing is in its own row, and in no other" (
  history: List<Int>,
  range_width: BinWidth,
  mean_width: BinWidth,
) {
  counted = count(history)
  halves = counted.half_cycles()
  rows = counted.tabulate(range_width, mean_width)
  expect rows.sum(row => row.cycles) == counted.cycles.size
  expect rows.sum(row => row.half_cycles) == halves.size
  expect rows.map(row => (row.bin.range, row.bin.mean)).is_sorted()
  for row in rows {
    expect row.total() > 0.0
    expect i128(row.bin.range) % range_width == 0 and row.bin.mean % mean_width == 0
    expect row.cycles
      == counted.cycles.count(cycle => is_in(cycle, row.bin, range_width, mean_width))
    expect row.half_cycles == halves.count(half => is_in(half, row.bin, range_width, mean_width))
  }
}

test "the table of damage goes by true range and mean, with each swing's corrected damage" {
  rows = count(road).tabulate_damage(steel(:goodman(500)), range_width: 500, mean_width: 500)
  expect rows.map(row => (Int(row.bin.range), Int(row.bin.mean), row.cycles, row.half_cycles))
    == [(0, -500, 1, 0), (0, 0, 1, 0), (500, 0, 0, 1)]
  expect rows.map(row => row.total()) == [1.0, 1.0, 0.5]
  expect rows[0].damage.to_fixed(9) == "0.000003375"
  expect rows[1].damage.to_fixed(8) == "0.00003726"
  expect rows[2].damage.to_fixed(8) == "0.00035846"
}

test "the table of damage keeps a row that's harmless" {
  rows = count(road).tabulate_damage(steel(:swt), range_width: 500, mean_width: 500)
  expect rows.map(row => (Int(row.bin.range), Int(row.bin.mean), row.cycles, row.half_cycles))
    == [(0, -500, 1, 0), (0, 0, 1, 0), (500, 0, 0, 1)]
  expect rows[0].damage == 0.0
  expect rows[1].damage.to_fixed(8) == "0.00002267"
  expect rows[2].damage.to_fixed(8) == "0.00033496"
}

type Narrow = Int where 1 <= it <= 150

test "each row has its own swings' damage, and they add up to the total" (
  samples: List<i8>,
  sketch: Sketch,
  range_width: Narrow,
  mean_width: Narrow,
) {
  counted = count(wide_history_of(samples))
  for chart in sketch.corrected_charts(unit: 40, top: 128) {
    rows = counted.tabulate_damage(curve_of(chart), range_width, mean_width)
    expect rows.map(row => Row { bin: row.bin, cycles: row.cycles, half_cycles: row.half_cycles })
      == counted.tabulate(range_width, mean_width)

    var total = 0.0
    for row in rows {
      cycles = counted.cycles.filter(cycle => is_in(cycle, row.bin, range_width, mean_width))
      halves = counted.half_cycles().filter(half => is_in(half, row.bin, range_width, mean_width))
      expected = chart.damage(Count { cycles }) + chart.damage(Count { cycles: halves }) / 2.0
      expect row.damage.is_near(expected, 1e-12 * expected)
      total += row.damage
    }

    expect total.is_near(counted.damage(curve_of(chart)), 1e-12 * total)
  }
}
