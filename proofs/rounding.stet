// Why a draw in rounding.stet always finds a cycle, and keeps every total.
part of rounding

// Every share is from nothing to a day, and every row and column adds up to whole days.
spec fn has_whole_days(table: Schedule, rows: Int, columns: Int) -> Bool {
  table.whole.value() > 0
    and is_table(table.shares, rows, columns)
    and (every i in 0..rows {
      every j in 0..columns { cell(table.shares, i, j) <= table.whole.value() }
    })
    and (every i in 0..rows { is_multiple(row_total(table.shares, i), table.whole.value()) })
    and every j in 0..columns {
      is_multiple(column_total(table.shares, j), table.whole.value())
    }
}

spec fn is_between(table: Schedule, row: Int, column: Int) -> Bool {
  0 < cell(table.shares, row, column) < table.whole.value()
}

// Each trade is between undecided shares, in a row of its own, and leads on to the next.
spec fn is_path(table: Schedule, path: [Trade]) -> Bool {
  (every step in path {
    step.from != step.to
      and is_between(table, step.row, step.from)
      and is_between(table, step.row, step.to)
  })
    and (every k in 1..path.size { path[k - 1].to == path[k].from })
    and every k in 0..path.size {
      every earlier in 0..k { path[earlier].row != path[k].row }
    }
}

spec fn is_cycle(table: Schedule, cycle: [Trade]) -> Bool {
  cycle.size > 0 and is_path(table, cycle) and cycle[cycle.size - 1].to == cycle[0].from
}

// Trading this much leaves each of the cycle's shares from nothing to a day.
spec fn can_trade(table: Schedule, cycle: [Trade], amount: Int) -> Bool {
  every step in cycle {
    0 <= cell(table.shares, step.row, step.from) - amount <= table.whole.value()
      and 0 <= cell(table.shares, step.row, step.to) + amount <= table.whole.value()
  }
}

// The table has the schedule's shares, and a day in all for each inspector and each site.
spec fn has_a_day_each(table: Schedule, inspectors: Int, sites: Int) -> Bool {
  has_whole_days(table, inspectors + 1, sites + 1)
    and (every who in 0..inspectors { row_total(table.shares, who) == table.whole.value() })
    and every at in 0..sites { column_total(table.shares, at) == table.whole.value() }
}

proof fn adds_up_to_days(values: [Int], whole: Int) {
  require whole > 0 and every value in values { value == 0 or value == whole }
  claim values.sum() == values.count(value => value == whole) * whole
}

proof fn has_another_between(values: [Int], whole: Int, at: Int) {
  require is_multiple(values.sum(), whole) and every value in values { 0 <= value <= whole }
  require 0 <= at < values.size and 0 < values[at] < whole
  claim any other in 0..values.size { other != at and 0 < values[other] < whole }

  if any other in 0..values.size { other != at and 0 < values[other] < whole } { return }
  rest = values.with_item_at(at, 0)
  adds_up_to_days(rest, whole)
}

proof fn row_has_another(table: Schedule, order: Order, row: Int, column: Int) {
  require order.fits(table) and is_between(table, row, column)
  claim any other in order.columns { other != column and is_between(table, row, other) }

  has_another_between(table.shares[row].map(share => share.value()), table.whole.value(), column)
  prove any other in 0..order.columns.size { other != column and is_between(table, row, other) }
}

proof fn column_has_another(table: Schedule, order: Order, row: Int, column: Int) {
  require order.fits(table) and is_between(table, row, column)
  claim any other in order.rows { other != row and is_between(table, other, column) }

  grid.column_adds_up(table.shares, column)
  has_another_between(table.shares.map(shares => entry(shares, column)), table.whole.value(), row)
}

spec fn Order.fits(self, table: Schedule) -> Bool {
  has_whole_days(table, @rows.size, @columns.size) and lists_all(@rows) and lists_all(@columns)
}

spec fn lists_all(order: [Size]) -> Bool {
  (every position in order { position < order.size }) and every position in 0..order.size {
    any other in order { other == position }
  }
}

// Once every share is decided, no inspector has two sites, and no site two inspectors.
proof fn days_dont_overlap(table: Schedule, inspectors: Int, sites: Int) {
  require has_a_day_each(table, inspectors, sites)
  claim every who in 0..inspectors {
    every b in 0..sites {
      every a in 0..b {
        cell(table.shares, who, a) + cell(table.shares, who, b) <= table.whole.value()
      }
    }
  }

  claim every at in 0..sites {
    every b in 0..inspectors {
      every a in 0..b {
        cell(table.shares, a, at) + cell(table.shares, b, at) <= table.whole.value()
      }
    }
  }
}

proof fn rows_add_up_like_columns(shares: [List<Integer>], sites: Int) {
  require is_table(shares, shares.size, sites) and sites >= 0
  claim shares.sum(row => row.sum(share => share.value()))
    == range_list(0, sites).sum(at => column_total(shares, at))

  sum_by_rows_or_columns(
    shares,
    range_list(0, sites),
    (row, at) => entry(row, at),
    row => row.sum(share => share.value()),
    at => column_total(shares, at),
  )
}

proof fn rolls_add_up(forward: Int, back: Int, count: Int) {
  require forward >= 0 and back >= 0 and count >= 0
  decreases count
  claim range_list(0, count).sum(roll => traded(roll, forward, back))
    == min(count, back) * forward - max(count - back, 0) * back

  if count > 0 { rolls_add_up(forward, back, count - 1) }
}

spec fn has_same_rows(table: Schedule, earlier: Schedule) -> Bool {
  table.shares.size == earlier.shares.size and every i in 0..table.shares.size {
    table.shares[i].size == earlier.shares[i].size
      and row_total(table.shares, i) == row_total(earlier.shares, i)
  }
}

// Only the tosses have changed the schedule's shares, and none has raised one from nothing.
spec fn follows(table: Schedule, schedule: Schedule, sites: Int) -> Bool {
  table.whole == schedule.whole
    and has_a_day_each(table, schedule.shares.size, sites)
    and (every who in 0..schedule.shares.size {
      every at in 0..sites {
        cell(schedule.shares, who, at) > 0 or cell(table.shares, who, at) == 0
      }
    })
    and every who in 0..schedule.shares.size {
      every at in 0..sites {
        cell(table.shares, who, at) == cell(schedule.shares, who, at) + tossed(who, at)
      }
    }
}

proof fn trade_keeps_days(
  before: Schedule,
  after: Schedule,
  cycle: [Trade],
  amount: Int,
  inspectors: Int,
  sites: Int,
) {
  require has_a_day_each(before, inspectors, sites) and is_cycle(before, cycle)
  require can_trade(before, cycle, amount)
  require after.whole == before.whole and has_same_rows(after, before)
  require every j in 0..=sites {
    column_total(after.shares, j) == column_total(before.shares, j)
  }

  require every i in 0..=inspectors {
    every j in 0..=sites {
      cell(after.shares, i, j) == cell(before.shares, i, j) + moved(cycle, amount, i, j)
    }
  }

  claim has_a_day_each(after, inspectors, sites)
  claim every i in 0..=inspectors {
    every j in 0..=sites {
      is_between(before, i, j) or cell(after.shares, i, j) == cell(before.shares, i, j)
    }
  }

  prove every i in 0..=inspectors {
    every j in 0..=sites { 0 <= cell(after.shares, i, j) <= after.whole.value() }
  }
}

proof fn border_makes_whole_days(
  schedule: Schedule,
  table: Schedule,
  site_shares: [Integer],
  days: Int,
) {
  spec inspectors = schedule.shares.size
  spec sites = site_shares.size
  spec whole = schedule.whole.value()

  require schedule.fits_in_a_day(sites) and table.whole == schedule.whole
  require every at, share in site_shares { share.value() == column_total(schedule.shares, at) }
  require table.shares.size == inspectors + 1
    and every row in table.shares { row.size == sites + 1 }
  require every who in 0..inspectors {
    table.shares[who][..sites] == schedule.shares[who]
      and cell(table.shares, who, sites) == whole - row_total(schedule.shares, who)
  }

  require every at in 0..sites {
    cell(table.shares, inspectors, at) == whole - site_shares[at].value()
  }

  require 0 <= cell(table.shares, inspectors, sites) < whole
  require site_shares.sum(share => share.value())
    == days * whole + cell(table.shares, inspectors, sites)

  claim has_a_day_each(table, inspectors, sites)

  rows = table.shares[..inspectors]
  total = site_shares.sum(share => share.value())
  rows_add_up_like_columns(schedule.shares, sites)
  prove total == schedule.shares.sum(row => row.sum(share => share.value()))
  prove every who in 0..inspectors { row_total(table.shares, who) == whole }
  prove every at in 0..sites { column_total(rows, at) == column_total(schedule.shares, at) }
  prove every at in 0..sites { column_total(table.shares, at) == whole }
  pairs_make_days(
    table.shares[inspectors][..sites].map(share => share.value()),
    site_shares.map(share => share.value()),
    whole,
  )
  prove row_total(table.shares, inspectors) == (sites - days) * whole
  pairs_make_days(
    rows.map(row => entry(row, sites)),
    schedule.shares.map(row => row.sum(share => share.value())),
    whole,
  )
  grid.column_adds_up(rows, sites)
  division_is_unique(row_total(table.shares, inspectors), whole, sites - days, 0)
  division_is_unique(column_total(table.shares, sites), whole, inspectors - days, 0)
  prove every at in 0..sites { 0 <= column_total(schedule.shares, at) }
  prove is_table(table.shares, inspectors + 1, sites + 1)
  prove every who in 0..inspectors {
    every at in 0..=sites { cell(table.shares, who, at) <= whole }
  }
}

proof fn pairs_make_days(a: [Int], b: [Int], whole: Int) {
  require a.size == b.size and every at in 0..a.size { a[at] + b[at] == whole }
  claim a.sum() + b.sum() == a.size * whole
}
