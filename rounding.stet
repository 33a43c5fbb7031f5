// Draws one day from a schedule, by rounding each share to nothing or a whole day. This is known as
// dependent rounding.
//
// Shares that are still in between always form a cycle, along which inspectors can trade time
// without changing anyone's total or any site's. A toss sends the trade one way or the other until
// some share is decided, with odds that leave every share the same on average. So the chance that a
// share ends up as a whole day is just what it was at the start.
part proofs/rounding

import big { Integer }
import ./exact { is_multiple }
import ./grid { cell, column_total, entry, is_table, row_total }
import ./lottery
import ./schedule { Schedule }

// A row trades some of its share in one column for as much in another. In a cycle, each trade's
// `to` is the next one's `from`.
data Trade { row: Size, from: Size, to: Size }

// How much to trade along a cycle. The amount is negative for a trade the other way.
data Toss { cycle: List<Trade>, amount: Integer }

// The order in which a day's search for cycles tries the rows and columns.
data Order { rows: List<Size>, columns: List<Size> }

// Returns each inspector's site, or none if they're idle. Nothing is kept from one draw to the
// next.
pub fn draw(schedule: Schedule, sites: Size) -> List<Size?> uses Random {
  proved require schedule.fits_in_a_day(sites)
  claim never panics except ["deep recursion"]
  claim result.size == schedule.shares.size
  claim every who, sent in result {
    if sent is some(at) { at < sites and cell(schedule.shares, who, at) > 0 }
  }

  claim every j in 0..result.size {
    every i in 0..j { result[i] is none or result[i] != result[j] }
  }

  // Whether an inspector goes to a site is their share of it, plus what each toss moved. No toss is
  // thrown away, and `toss_is_fair` shows that each moves nothing on average.
  claim every who, sent in result {
    every at in 0..sites {
      cell(schedule.shares, who, at) + tossed(who, at)
        == if sent is some(visited) and visited == at { schedule.whole.value() } else { 0 }
    }
  }

  claim never uses Random except [lottery.random_order, toss]

  var table = bordered(schedule, sites)

  // Any order gives the same chances. But in a fixed one, the same sites would compete every day,
  // and a visit to one would show that the others are safe.
  order = Order {
    rows: lottery.random_order(table.shares.size),
    columns: lottery.random_order(sites + 1),
  }

  prove lists_all(order.rows) and lists_all(order.columns)
  for done, row in order.rows {
    invariant follows(table, schedule, sites)
    invariant every earlier in order.rows[..done] {
      every j in 0..=sites { not is_between(table, earlier, j) }
    }

    for next, column in order.columns {
      // A trade never undoes a share that's already decided.
      invariant every earlier in order.rows[..done] {
        every j in 0..=sites { not is_between(table, earlier, j) }
      }

      invariant every earlier in order.columns[..next] { not is_between(table, row, earlier) }

      while is_undecided(table, row, column) {
        Toss { cycle, amount } = toss(table, find_cycle(table, order, row, column))
        spec before = table
        trade(edit table, cycle, amount)

        // Without this step, the proof takes a long search.
        proof trade_keeps_days(before, table, cycle, amount.value(), schedule.shares.size, sites)
      }
    }
  }

  visits(table, schedule, sites)
}

// Reads the day from the table, once all of the schedule's shares are decided.
fn visits(table: Schedule, schedule: Schedule, sites: Size) -> List<Size?> {
  spec inspectors = schedule.shares.size
  proved require has_a_day_each(table, inspectors, sites)
  proved require every who in 0..inspectors {
    every at in 0..sites {
      not is_between(table, who, at)
        and (cell(schedule.shares, who, at) > 0 or cell(table.shares, who, at) == 0)
    }
  }

  claim never panics
  claim result.size == inspectors and every who, sent in result {
    if sent is some(at) { at < sites and cell(schedule.shares, who, at) > 0 }
  }

  claim every j in 0..result.size {
    every i in 0..j { result[i] is none or result[i] != result[j] }
  }

  claim every who, sent in result {
    every at in 0..sites {
      cell(table.shares, who, at)
        == if sent is some(visited) and visited == at { table.whole.value() } else { 0 }
    }
  }

  proof days_dont_overlap(table, inspectors, sites)
  List.filled_by(schedule.shares.size, who => {
    table.shares[who][..sites].find_where(share => not share.is_zero())
  })
}

// Adds a column for each inspector's idle time, and a row for each site's time without a visit.
// With the right corner, every row and column then adds up to a number of whole days.
fn bordered(schedule: Schedule, sites: Size) -> Schedule {
  proved require schedule.fits_in_a_day(sites)
  claim never panics except ["deep recursion"]
  claim result.whole == schedule.whole and has_a_day_each(result, schedule.shares.size, sites)
  claim every who in 0..schedule.shares.size {
    every at in 0..sites {
      cell(result.shares, who, at) == cell(schedule.shares, who, at)
    }
  }

  whole = schedule.whole
  site_shares = schedule.site_shares(sites)
  days = exact.sum(site_shares).div_rem_floor(whole) else panic("a day has at least one part")
  spec full_days = days.quotient.value()
  var shares = schedule.shares.map(row => row + [whole.sub(exact.sum(row))])
  shares.push(site_shares.map(share => whole.sub(share)) + [days.remainder])
  proof border_makes_whole_days(schedule, Schedule { whole, shares }, site_shares, full_days)
  Schedule { whole, shares }
}

fn is_undecided(table: Schedule, row: Size, column: Size) -> Bool {
  claim if cell(table.shares, row, column) >= 0 { result == is_between(table, row, column) }

  share = table.shares[row][column]
  not share.is_zero() and share.compare(table.whole) < 0
}

// Walks from an undecided share along rows and columns in turn, until it comes back to one of them.
// No row or column has just one undecided share, since it adds up to whole days.
fn find_cycle(table: Schedule, order: Order, first_row: Size, first_column: Size) -> List<Trade> {
  proved require order.fits(table) and is_between(table, first_row, first_column)
  claim never panics
  claim is_cycle(table, result)

  var path = List<Trade>(), row = first_row, from = first_column
  loop {
    invariant is_path(table, path) and is_between(table, row, from)
    invariant every step in path { step.row != row and step.from != from }
    invariant if path.size > 0 { path[path.size - 1].to == from }

    proof row_has_another(table, order, row, from)
    to = order.columns.first_where(other => other != from and is_undecided(table, row, other))
      else panic("a row adds up to whole days")
    path.push(Trade { row, from, to })
    if path.find_where(earlier => earlier.from == to) is some(start) { return copy path[start..] }

    proof column_has_another(table, order, row, to)
    next = order.rows.first_where(other => other != row and is_undecided(table, other, to))
      else panic("a column adds up to whole days")
    if path.find_where(earlier => earlier.row == next) is some(start) {
      path[start].from = to
      return copy path[start..]
    }

    (row, from) = (next, to)
  }
}

fn toss(table: Schedule, take cycle: List<Trade>) -> Toss {
  proved require is_cycle(table, cycle)
  claim never panics
  claim result.cycle == old cycle and can_trade(table, result.cycle, result.amount.value())

  // It takes one roll, and the table and the cycle settle what each roll would trade.
  claim lottery.random_below.calls.size == 1
  claim never uses Random except [lottery.random_below]
  claim any lottery.random_below(rolls) returned roll {
    (forward, back) = leeway(table, old cycle)
    rolls.value() == forward.value() + back.value()
      and result.amount.value() == traded(roll.value(), forward.value(), back.value())
  }

  (forward, back) = leeway(table, cycle)
  roll = lottery.random_below(forward.add(back))
  Toss { cycle, amount: if roll.compare(back) < 0 { forward } else { back.neg() } }
}

// How far a cycle can trade in each direction before one of its shares is decided.
fn leeway(table: Schedule, cycle: [Trade]) -> (Integer, Integer) {
  proved require is_cycle(table, cycle)
  claim never panics
  claim terminates
  claim result.0.value() > 0 and can_trade(table, cycle, result.0.value())
  claim result.1.value() > 0 and can_trade(table, cycle, -result.1.value())

  var forward = table.whole, back = table.whole
  for done, step in cycle {
    invariant forward.value() > 0 and can_trade(table, cycle[..done], forward.value())
    invariant back.value() > 0 and can_trade(table, cycle[..done], -back.value())

    (from, to) = (table.shares[step.row][step.from], table.shares[step.row][step.to])
    forward = exact.lesser(forward, exact.lesser(from, table.whole.sub(to)))
    back = exact.lesser(back, exact.lesser(to, table.whole.sub(from)))
  }

  (forward, back)
}

fn trade(edit table: Schedule, cycle: [Trade], amount: Integer) {
  proved require is_cycle(table, cycle)
  claim never panics
  claim table.whole == (old table).whole and has_same_rows(table, old table)
  claim every j: Int {
    column_total(table.shares, j) == column_total((old table).shares, j)
  }

  claim every i: Int, j: Int {
    cell(table.shares, i, j) == cell((old table).shares, i, j) + moved(cycle, amount.value(), i, j)
  }

  for done, step in cycle {
    invariant every i: Int, j: Int {
      cell(table.shares, i, j)
        == cell((old table).shares, i, j) + moved(cycle[..done], amount.value(), i, j)
    }

    // The first column is short by the amount, until the last trade makes that up.
    invariant every j: Int {
      column_total(table.shares, j)
        == column_total((old table).shares, j)
          - (if done > 0 and j == cycle[0].from { amount.value() } else { 0 })
          + (if done > 0 and j == cycle[done - 1].to { amount.value() } else { 0 })
    }

    edit row = table.shares[step.row]
    row[step.from] = row[step.from].sub(amount)
    row[step.to] = row[step.to].add(amount)
  }
}

// What a roll trades, out of `forward + back` rolls.
spec fn traded(roll: Int, forward: Int, back: Int) -> Int {
  if roll < back { forward } else { -back }
}

// What trading this amount along a cycle adds to one share.
spec fn moved(cycle: [Trade], amount: Int, row: Int, column: Int) -> Int {
  if any step in cycle { step.row == row and step.to == column } { return amount }
  if any step in cycle { step.row == row and step.from == column } { -amount } else { 0 }
}

// What all of a draw's tosses have added to one share.
spec fn tossed(row: Int, column: Int) -> Int {
  toss.calls.sum(call => if call.result is some(made) {
    moved(made.cycle, made.amount.value(), row, column)
  } else {
    0
  })
}

// Over all of its rolls, a toss adds nothing to any share, whatever came before it.
pub proof fn toss_is_fair(cycle: [Trade], forward: Int, back: Int, row: Int, column: Int) {
  require forward >= 0 and back >= 0
  claim range_list(0, forward + back)
      .sum(roll => moved(cycle, traded(roll, forward, back), row, column))
    == 0

  rolls_add_up(forward, back, forward + back)
}
