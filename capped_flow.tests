import random
import ./tests/helpers/numbers { integers }

type Few = Int where 0 <= it <= 20
type Cap = Int where 1 <= it <= 9
type Supply = List<Few> where it.size <= 5
type Demand = List<Few> where it.size <= 6

// Tries every set of inspectors, with the sites that the others can't serve. Of the cuts that fall
// shortest, the first has the fewest members.
fn model(allowed: [List<Bool>], cap: Int, supply: [Int], demand: [Int]) -> Bottleneck? {
  var worst: Bottleneck? = none, most = 0
  for bits in 0..(1 << supply.size) {
    inspectors = List.filled_by(supply.size, who => ((bits >> who) & 1) == 1)
    var lacking = copy demand, spare = 0
    for who, row in allowed {
      if inspectors[who] { spare += supply[who] }
      for at, is_allowed in row {
        if is_allowed and not inspectors[who] { lacking[at] -= cap }
      }
    }

    short = lacking.sum(lack => max(lack, 0)) - spare
    if short > most {
      (worst, most) = (Bottleneck { sites: lacking.map(lack => lack > 0), inspectors }, short)
    }
  }

  worst
}

fn expect_like_model(allowed: [List<Bool>], cap: Int, supply: [Int], demand: [Int]) {
  expect worst_bottleneck(allowed, Integer.from_int(cap), integers(supply), integers(demand))
    == model(allowed, cap, supply, demand)
}

test "the bottleneck is the smallest of the cuts that fall shortest" (
  supply: Supply,
  demand: Demand,
  bars: [[Bool; 6]; 5],
  cap: Cap,
) {
  allowed = List.filled_by(supply.size, who => List.filled_by(demand.size, at => not bars[who][at]))
  expect_like_model(allowed, cap, supply.map(time => Int(time)), demand.map(need => Int(need)))
}

// Generated inputs are seldom this tight, and it takes a tight one to pass time along a chain.
test "it is when there's only just enough time, or only just too little" {
  var rng = random.new(1)
  for _ in 0..3000 {
    cap = rng.between(1, 9)
    allowed = List.filled_by(5, _ => List.filled_by(7, _ => rng.below(2) == 0))
    shares =
      allowed.map(row => row.map(is_allowed => if is_allowed { rng.below(cap + 1) } else { 0 }))
    var demand = List.filled_by(7, at => shares.sum(row => row[at]))
    var supply = shares.map(row => row.sum())
    if rng.below(2) == 0 {
      demand[rng.below(7)] += 1
      supply[rng.below(5)] += 1
    }

    expect_like_model(allowed, cap, supply, demand)
  }
}

test "an amount may be more times the cap than an Int holds" {
  (one, huge) = (Integer.from_int(1), Integer.from_int(10).pow(40))
  expect worst_bottleneck([[true, true]], one, [huge], [one, one]) is none
  expect worst_bottleneck([[true, true]], one, [huge], [one, huge])
    == Bottleneck { sites: [false, true], inspectors: [false] }
}
