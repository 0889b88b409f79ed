import rainflow { Bin, BinWidth, Count, Cycle, Row, count }
import ./model { astm_history }

fn cells(rows: [Row]) -> List<(Int, Int, F64)> {
  rows.map(row => (Int(row.bin.range), Int(row.bin.mean), row.total()))
}

test "the example in ASTM E1049, with a bin for each whole number" {
  expect cells(count(astm_history).tabulate())
    == [(3, -1, 0.5), (4, -1, 0.5), (4, 1, 1.0), (6, 1, 0.5), (8, 0, 0.5), (8, 1, 0.5), (9, 0, 0.5)]
}

test "wider bins gather cycles and half cycles together" {
  expect cells(count(astm_history).tabulate(range_width: 4, mean_width: 10))
    == [(0, -10, 0.5), (4, -10, 0.5), (4, 0, 1.5), (8, 0, 1.5)]
}

test "a history with no swings has no rows" { expect count([3, 3]).tabulate().is_empty() }

test "the lowest bin may begin below any Int" {
  low = Int.min_value()
  expect count([low, low + 1]).tabulate(mean_width: 3)[0].bin
    == Bin { range: 1, mean: i128(low) - 1 }
}

fn is_in(cycle: Cycle, bin: Bin, range_width: Int, mean_width: Int) -> Bool {
  sum = i128(cycle.start.value) + cycle.turn.value
  bin.range <= model.gap(cycle.start, cycle.turn) < i128(bin.range) + range_width
    and 2 * bin.mean <= sum < 2 * (bin.mean + mean_width)
}

test "each swing is in its own row, and in no other" (
  history: List<Int>,
  range_width: BinWidth,
  mean_width: BinWidth,
) {
  counted = count(history)
  halves = counted.half_cycles()
  rows = counted.tabulate(range_width, mean_width)
  expect rows.sum(row => row.cycles) == counted.cycles.size
  expect rows.sum(row => row.half_cycles) == halves.size
  expect rows.map(row => (row.bin.range, row.bin.mean)).is_sorted()
  for row in rows {
    expect row.total() > 0.0
    expect i128(row.bin.range) % range_width == 0 and row.bin.mean % mean_width == 0
    expect row.cycles
      == counted.cycles.count(cycle => is_in(cycle, row.bin, range_width, mean_width))
    expect row.half_cycles == halves.count(half => is_in(half, row.bin, range_width, mean_width))
  }
}
