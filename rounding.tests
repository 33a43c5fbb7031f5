import ./tests/helpers/numbers { small }
import ./tests/helpers/ratio { Ratio }

type Share = Int where 0 <= it <= 6

// Cuts each share down to what its inspector and its site have left.
fn schedule_of(wanted: [[Share; 3]], divisor: Int = 1) -> Schedule {
  var shares = List<List<Integer>>(), site_left = List.filled(3, 6)
  for wishes in wanted {
    var row = List<Integer>(), time_left = 6
    for at, wish in wishes {
      share = min(wish / divisor, min(time_left, site_left[at]))
      time_left -= share
      site_left[at] -= share
      row.push(Integer.from_int(share))
    }

    shares.push(row)
  }

  Schedule { whole: Integer.from_int(6), shares }
}

test "over all of its rolls, a toss trades nothing on average" {
  table = bordered(schedule_of([[1, 2, 0], [3, 1, 0]]), 3)
  cycle: List<Trade> = [Trade { row: 0, from: 0, to: 1 }, Trade { row: 1, from: 1, to: 0 }]
  var amounts = List<Int?>()
  for roll in 0..3 {
    Random.bytes.answer_next([u8(roll)])
    amounts.push(toss(table, cycle).amount.to_int())
  }

  expect amounts == [1, 1, -2]
}

// Follows both ends of every toss, and adds up the chance that each share ends as a whole day.
fn add_outcomes(table: Schedule, order: Order, odds: Ratio, edit chances: List<List<Ratio>>) {
  for row in order.rows {
    column = order.columns.first_where(other => is_undecided(table, row, other)) else continue
    cycle = find_cycle(table, order, row, column)
    (forward, back) = leeway(table, cycle)
    for (amount, rolls) in [(forward, back), (back.neg(), forward)] {
      var after = copy table
      trade(edit after, cycle, amount)
      add_outcomes(
        after,
        order,
        odds.mul(Ratio(small(rolls), small(forward.add(back)))),
        edit chances,
      )
    }

    return
  }

  for who, edit row in chances {
    expect table.shares[who].count(share => not share.is_zero()) == 1
    for at, edit chance in row {
      if not table.shares[who][at].is_zero() { chance = chance.add(odds) }
    }
  }
}

// Random days would miss a small error in the odds, so this works the chances out exactly.
test "in any order, each inspector goes to each site with exactly their share" (
  wanted: [[Share; 3]; 3],
) {
  schedule = schedule_of(wanted, divisor: each(1, 2, 3))
  order = Order { rows: lottery.random_order(4), columns: lottery.random_order(4) }
  var chances = List.filled(3, List.filled(3, Ratio(0)))
  add_outcomes(bordered(schedule, 3), order, Ratio(1), edit chances)
  expect chances == schedule.shares.map(row => row.map(share => Ratio(small(share), 6)))
}
