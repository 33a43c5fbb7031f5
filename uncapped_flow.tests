import ./tests/helpers/numbers { integers, small }

type Few = Int where 0 <= it <= 9
type Supply = List<Few> where it.size <= 5
type Demand = List<Few> where it.size <= 6

test "time is passed along a chain of inspectors to the site that lacks it" {
  allowed: List<List<Bool>> = [[true, false, true], [true, true, false], [false, true, false]]
  (flow, _) = fullest(allowed, integers([5, 5, 5]), integers([5, 5, 5]))
  expect flow.shares == [integers([0, 0, 5]), integers([5, 0, 0]), integers([0, 5, 0])]
}

// No flow can give more than a cut lets through, so one that fills a cut is the fullest.
test "a flow keeps to its routes, and fills the cut at its bottleneck" (
  supply: Supply,
  demand: Demand,
  bars: [[Bool; 6]; 5],
) {
  allowed = List.filled_by(supply.size, who => List.filled_by(demand.size, at => not bars[who][at]))
  (flow, bottleneck) = fullest(
    allowed,
    supply.map(time => Integer.from_int(time)),
    demand.map(need => Integer.from_int(need)),
  )

  var cut = 0
  for who, row in flow.shares {
    expect small(flow.spare[who]) >= 0
    expect row.sum(share => small(share)) + small(flow.spare[who]) == supply[who]
    if bottleneck.inspectors[who] { cut += supply[who] }
    for at, share in row {
      expect small(share) == 0 or (small(share) > 0 and allowed[who][at])

      // With no cap on a share, one route across the cut would let any amount through.
      is_across = not bottleneck.inspectors[who] and bottleneck.sites[at]
      expect not (is_across and allowed[who][at])
    }
  }

  for at, need in demand {
    expect small(flow.lacking[at]) >= 0
    expect flow.shares.sum(row => small(row[at])) + small(flow.lacking[at]) == need
    if not bottleneck.sites[at] { cut += need }
  }

  expect flow.shares.sum(row => row.sum(share => small(share))) == cut
}
