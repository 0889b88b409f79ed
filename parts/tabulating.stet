// Sorts a count's swings into a table by range and mean.

part of rainflow

pub type BinWidth = Int where it >= 1

// The swings whose range and mean are each at least these, and less than one bin's width more. Bins
// begin at multiples of their width, so the lowest mean's may begin below any Int.
pub data Bin { range: u64, mean: i128 }

pub data Row { bin: Bin, cycles: Size, half_cycles: Size }

// The row's number of cycles, counting two halves as one.
pub fn Row.total(self) -> F64 { F64(@cycles) + F64(@half_cycles) / 2.0 }

// Returns a row for each bin that has a swing in it, in order of range and then of mean.
pub fn Count.tabulate(self, range_width: BinWidth = 1, mean_width: BinWidth = 1) -> List<Row> {
  // Each row has just the swings that fall in its bin, and the rows add up to all of them.
  claim every row in result {
    row.cycles == @cycles.count(cycle => falls_in(cycle, row.bin, range_width, mean_width))
      and row.half_cycles
        == @half_cycles().count(half => falls_in(half, row.bin, range_width, mean_width))
  }

  claim result.sum(row => row.cycles) == @cycles.size
  claim result.sum(row => row.half_cycles) == @half_cycles().size
  claim result.all_distinct(row => row.bin)
  claim every row in result { row.cycles + row.half_cycles > 0 }
  claim result.sorted((a, b) => (a.bin.range, a.bin.mean) < (b.bin.range, b.bin.mean))

  var rows = Map<Bin, Row>()
  for at, cycle in @cycles {
    invariant rows.values().sum(row => row.cycles) == at
      and rows.values().sum(row => row.half_cycles) == 0
    invariant every bin, row in rows { row.bin == bin and row.cycles > 0 and row.half_cycles == 0 }
    invariant every bin: Bin {
      (rows.get(bin)?.cycles else 0)
        == @cycles[..at].count(done => falls_in(done, bin, range_width, mean_width))
    }

    bin = bin_of(cycle, range_width, mean_width)
    rows.get_or_insert(bin, Row { bin, cycles: 0, half_cycles: 0 }).cycles += 1
  }

  halves = @half_cycles()
  for at, half in halves {
    invariant rows.values().sum(row => row.cycles) == @cycles.size
      and rows.values().sum(row => row.half_cycles) == at
    invariant every bin, row in rows { row.bin == bin and row.cycles + row.half_cycles > 0 }
    invariant every bin: Bin {
      (rows.get(bin)?.cycles else 0)
          == @cycles.count(done => falls_in(done, bin, range_width, mean_width))
        and (rows.get(bin)?.half_cycles else 0)
          == halves[..at].count(done => falls_in(done, bin, range_width, mean_width))
    }

    bin = bin_of(half, range_width, mean_width)
    rows.get_or_insert(bin, Row { bin, cycles: 0, half_cycles: 0 }).half_cycles += 1
  }

  rows.values().sorted_by(row => (row.bin.range, row.bin.mean))
}

// A row of the table, and the share of a part's life that its swings use up.
pub data DamageRow { bin: Bin, cycles: Size, half_cycles: Size, damage: F64 }

pub fn DamageRow.total(self) -> F64 {
  Row { bin: @bin, cycles: @cycles, half_cycles: @half_cycles }.total()
}

// Returns the rows of `tabulate`, which go by true range and mean, each with its damage.
pub fn Count.tabulate_damage(
  self,
  curve: Curve,
  range_width: BinWidth = 1,
  mean_width: BinWidth = 1,
) -> List<DamageRow> fails ReachesStrength | BeyondCurve {
  // It fails just as damage does.
  claim if @damage(curve) fails refusal { fails refusal } else { succeeds }

  claim if succeeds {
    result.map(row => Row { bin: row.bin, cycles: row.cycles, half_cycles: row.half_cycles })
      == @tabulate(range_width, mean_width)
  }

  // A row's damage comes from the life of each swing that falls in it.
  claim if succeeds {
    every row in result {
      identical(
        row.damage,
        damage_in(row.bin, @cycles, curve, range_width, mean_width)
          + damage_in(row.bin, @half_cycles(), curve, range_width, mean_width) / 2.0,
      )
    }
  }

  halves = @checked_half_cycles(curve)
  of_cycles = damage_by_bin(@cycles, curve, range_width, mean_width)
  of_halves = damage_by_bin(halves, curve, range_width, mean_width)
  @tabulate(range_width, mean_width).map(row => DamageRow {
    bin: row.bin,
    cycles: row.cycles,
    half_cycles: row.half_cycles,
    damage: (of_cycles.get(row.bin) else 0.0) + (of_halves.get(row.bin) else 0.0) / 2.0,
  })
}

// Counts each swing as a whole cycle, and leaves out the bins that have none.
fn damage_by_bin(
  swings: [Cycle],
  curve: Curve,
  range_width: BinWidth,
  mean_width: BinWidth,
) -> Map<Bin, F64> fails ReachesStrength | BeyondCurve {
  proved require curve.covers_all(swings)
  claim succeeds and every bin: Bin {
    identical(result.get(bin) else 0.0, damage_in(bin, swings, curve, range_width, mean_width))
  }

  var damages = Map<Bin, F64>()
  for at, swing in swings {
    invariant every bin: Bin {
      identical(
        damages.get(bin) else 0.0,
        damage_in(bin, swings[..at], curve, range_width, mean_width),
      )
    }

    damage = 1.0 / curve.swing_life(swing)
    damages.get_or_insert(bin_of(swing, range_width, mean_width), 0.0) += damage
  }

  damages
}

fn bin_of(cycle: Cycle, range_width: BinWidth, mean_width: BinWidth) -> Bin {
  claim every bin: Bin {
    falls_in(cycle, bin, range_width, mean_width) == (bin == result)
  }

  range = cycle.range()
  whole_mean = Int((i128(cycle.start.value) + cycle.turn.value) >> 1)
  Bin {
    range: range - range % u64(range_width),
    mean: i128(whole_mean) - whole_mean.floor_mod(mean_width),
  }
}
