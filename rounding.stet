// Draws one day from a schedule, by rounding each share to nothing or a whole day. This is known as
// dependent rounding.
//
// Shares that are still in between always form a cycle, along which inspectors can trade time
// without changing anyone's total or any site's. A toss sends the trade one way or the other until
// some share is decided, with odds that leave every share the same on average. So the chance that a
// share ends up as a whole day is just what it was at the start.
import big { Integer }
import ./exact
import ./lottery
import ./schedule { Schedule }

// A row trades some of its share in one column for as much in another. In a cycle, each trade's
// `to` is the next one's `from`.
data Trade { row: Size, from: Size, to: Size }

// The order in which a day's search for cycles tries the rows and columns.
data Order { rows: List<Size>, columns: List<Size> }

// Returns each inspector's site, or none if they're idle. Nothing is kept from one draw to the
// next.
pub fn draw(schedule: Schedule, sites: Size) -> List<Size?> uses Random {
  var table = bordered(schedule, sites)

  // Any order gives the same chances. But in a fixed one, the same sites would compete every day,
  // and a visit to one would show that the others are safe.
  order = Order {
    rows: lottery.random_order(table.shares.size),
    columns: lottery.random_order(sites + 1),
  }

  for row in order.rows {
    for column in order.columns {
      while is_undecided(table, row, column) {
        cycle = find_cycle(table, order, row, column)
        trade(edit table, cycle, toss(table, cycle))
      }
    }
  }

  List.filled_by(schedule.shares.size, who => {
    table.shares[who][..sites].find_where(share => not share.is_zero())
  })
}

// Adds a column for each inspector's idle time, and a row for each site's time without a visit.
// With the right corner, every row and column then adds up to a number of whole days.
fn bordered(schedule: Schedule, sites: Size) -> Schedule {
  whole = schedule.whole
  site_shares = schedule.site_shares(sites)
  days = exact.sum(site_shares).div_rem_floor(whole) else panic("a day has at least one part")
  var shares = schedule.shares.map(row => row + [whole.sub(exact.sum(row))])
  shares.push(site_shares.map(share => whole.sub(share)) + [days.remainder])
  Schedule { whole, shares }
}

fn is_undecided(table: Schedule, row: Size, column: Size) -> Bool {
  share = table.shares[row][column]
  not share.is_zero() and share.compare(table.whole) < 0
}

// Walks from an undecided share along rows and columns in turn, until it comes back to one of them.
// No row or column has just one undecided share, since it adds up to whole days.
fn find_cycle(table: Schedule, order: Order, first_row: Size, first_column: Size) -> List<Trade> {
  var path = List<Trade>(), row = first_row, from = first_column
  loop {
    to = order.columns.first_where(other => other != from and is_undecided(table, row, other))
      else panic("a row adds up to whole days")
    path.push(Trade { row, from, to })
    if path.find_where(earlier => earlier.from == to) is some(start) { return copy path[start..] }

    next = order.rows.first_where(other => other != row and is_undecided(table, other, to))
      else panic("a column adds up to whole days")
    if path.find_where(earlier => earlier.row == next) is some(start) {
      path[start].from = to
      return copy path[start..]
    }

    (row, from) = (next, to)
  }
}

// Returns how much to trade, which is negative for a trade the other way.
fn toss(table: Schedule, cycle: [Trade]) -> Integer {
  (forward, back) = room(table, cycle)
  roll = lottery.random_below(forward.add(back))
  if roll.compare(back) < 0 { forward } else { back.neg() }
}

// How far a cycle can trade in each direction before one of its shares is decided.
fn room(table: Schedule, cycle: [Trade]) -> (Integer, Integer) {
  var forward = table.whole, back = table.whole
  for step in cycle {
    (from, to) = (table.shares[step.row][step.from], table.shares[step.row][step.to])
    forward = exact.lesser(forward, exact.lesser(from, table.whole.sub(to)))
    back = exact.lesser(back, exact.lesser(to, table.whole.sub(from)))
  }

  (forward, back)
}

fn trade(edit table: Schedule, cycle: [Trade], amount: Integer) {
  for step in cycle {
    edit row = table.shares[step.row]
    row[step.from] = row[step.from].sub(amount)
    row[step.to] = row[step.to].add(amount)
  }
}
