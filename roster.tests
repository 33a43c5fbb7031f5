test "each way to give out the visits comes from exactly one run of random numbers" {
  staff = each(0..=6)
  count = each(0..=staff)
  dice = List.filled_by(count, at => staff - count + at + 1)
  var runs = 1
  for sides in dice { runs *= sides }

  // There are as many runs as ways, so if no way comes up twice then each comes up once.
  var ways = Set<List<Int>>()
  for run in 0..runs {
    var rest = run
    for sides in dice {
      Random.below.answer_next(rest % sides)
      rest /= sides
    }

    way = draw(count, staff)
    expect way.size == count and Set.of(way).size == count
    expect way.all(inspector => 0 <= inspector < staff)
    ways.add(way)
  }

  expect ways.size == runs
  expect Random.below.calls.map(call => call.args.n) == List.filled(runs, dice).flat_map(run => run)
}

test "both ends of the largest staff can be sent" {
  most = Int.max_value()
  for roll in [0, 0] { Random.below.answer_next(roll) }
  expect draw(2, most) == [most - 1, 0]
  expect Random.below.calls.map(call => call.args.n) == [most - 1, most]
}
