import ./tests/helpers/examples { at_least, at_most, mill, quarry, shed }
import ./tests/helpers/numbers { integers }

// The second of two inspectors may only visit the shed. The shares are in twentieths of a day.
fn accepts(first: [Int], second: [Int]) -> Bool {
  shares = [first, second].map(row => integers(row))
  sites = [mill, quarry, at_least(shed, 1, 10)]
  allowed: List<List<Bool>> = [[true, true, true], [false, false, true]]
  passes(Schedule { whole: Integer.from_int(20), shares }, sites, allowed)
}

expect accepts([13, 7, 0], [0, 0, 2])

test "the audit refuses a schedule that breaks a rule" {
  expect not accepts([13, 7, 0], [7, 11, 2])  // It ignores the bars.
  expect not accepts([14, 8, 0], [0, 0, 2])   // It takes more than a day.
  expect not accepts([14, 8, -2], [0, 0, 4])
  expect not accepts([13, 7, 0], [0, 0, each(1, 3)])  // The shed doesn't get just its minimum.
}

test "the audit refuses a schedule that could be bettered" {
  expect not accepts([12, 8, 0], [0, 0, 2]) and not accepts([14, 6, 0], [0, 0, 2])
  expect not accepts([12, 6, 0], [0, 0, 2])  // The first inspector has time to spare.
  expect not accepts([12, 6, 2], [0, 0, 0])  // The second could take over the shed.
}

test "the audit refuses a share above a maximum, or below one while there's time to spare" {
  limited = at_most(mill, 1, 2)
  share = each(9, 10, 11, 20)
  schedule = Schedule { whole: Integer.from_int(20), shares: [[Integer.from_int(share)]] }
  expect passes(schedule, [limited], [[true]]) == (share == 10)
}

test "the audit looks past a site that's held back, to one that more inspectors may visit" {
  // The two mills have all of the first inspector's time, and the second may only visit the quarry.
  share = each(19, 20)
  shares = [[0, 10, 10], [share, 0, 0]].map(row => integers(row))
  schedule = Schedule { whole: Integer.from_int(20), shares }
  allowed: List<List<Bool>> = [[true, true, true], [true, false, false]]
  expect passes(schedule, [quarry, mill, mill], allowed) == (share == 20)
}
