import ./tests/helpers/examples { at_least, dairy, mill, quarry, shed }
import ./tests/helpers/published { chances, temptations }

const three_sites: List<Site> = [mill, quarry, dairy]

fn largest(plan: Plan) -> Fraction { plan.largest_temptation() else panic("there are sites") }

fn weekly_sites(count: Int) -> List<Site> {
  minimum = Rate { visits: 1, days: 7 }
  List.filled_by(count, at => Site { name: "{at}", gain: at, penalty: 5, minimum })
}

test "the most tempted sites come down to one level, and the rest get no visits" {
  plan = Plan(three_sites, 1)
  expect chances(plan) == "13/20 7/20 0"
  expect temptations(plan) == "25 25 10"
  expect "{largest(plan)}" == "25"
  expect plan.outlooks().map(outlook => outlook.site) == ["mill", "quarry", "dairy"]
}

test "a minimum is met before anything else" {
  sites = [mill, quarry, at_least(dairy, 1, 5)]
  expect chances(Plan(sites, 1)) == "11/20 1/4 1/5"
}

test "coverage goes on rising once everyone is deterred, but never past a visit every day" {
  plan = Plan(three_sites, 2)
  expect chances(plan) == "1 3/4 1/4"
  expect temptations(plan) == "-10 -15 -15"
  expect chances(Plan(three_sites, each(3, 4, Int.max_value()))) == "1 1 1"
}

test "with no inspectors, each site is tempted by its whole gain" {
  expect temptations(Plan(three_sites, 0)) == "90 60 10"
}

test "a site with nothing at stake only gets its minimum" {
  expect chances(Plan(three_sites + [at_least(shed, 1, 30)], 9)) == "1 1 1 1/30"
}

test "minimums may take all of the staff, but no more" {
  expect chances(Plan(weekly_sites(7), 1)) == List.filled(7, "1/7").join(" ")
  expect Plan(weekly_sites(8), 1) fails :too_few_inspectors(2)
  expect "{Problem.too_few_inspectors(2)}" == "the sites' minimum coverage takes 2 inspectors"
}

test "a site can't be listed twice" {
  expect Plan(three_sites + three_sites[1..], 2) fails :duplicate_name("quarry")
  expect "{Problem.duplicate_name("quarry")}" == "more than one site is named quarry"
}

test "a name is the same whether its accent was typed as one character or two" {
  sites: List<Site> = [
    Site { name: "caf\u{e9}", gain: 90, penalty: 10 },
    Site { name: "cafe\u{301}", gain: 90, penalty: 10 },
  ]

  expect Plan(sites, 2) fails :duplicate_name("cafe\u{301}")
  expect staff_to_deter(sites) fails :duplicate_name("cafe\u{301}")
}

test "names that are spelled differently are different sites, and come back as they were given" {
  names: List<Text> = ["cafe\u{301}", "cafe", "Cafe", "cafe "]
  plan = Plan(names.map(name => Site { name, gain: 1, penalty: 1 }), 4)
  expect plan.outlooks().map(outlook => outlook.site) == names
  expect plan.draw().map(visit => visit.site).sorted() == names.sorted()
}

test "no staff is named for a list that has a site twice" {
  expect staff_to_deter(three_sites) == 2
  expect staff_to_deter(three_sites + three_sites[..1]) fails :duplicate_name("mill")
}

test "a plan may have no sites" {
  plan = Plan([], each(0, 5))
  expect plan.outlooks().is_empty() and plan.largest_temptation() is none
}

test "the largest amounts and periods stay exact" {
  most = Int.max_value()
  sites: List<Site> = [
    Site { name: "a", gain: most, penalty: most },
    Site { name: "b", gain: 0, penalty: most, minimum: Rate { visits: most - 1, days: most } },
  ]

  plan = Plan(sites, 1)
  expect chances(plan) == "1/{most} {most - 1}/{most}"
  expect temptations(plan) == "{most - 2} {1 - most}"
}

// Counting visits over random days can't see a start that's unfair, since the shuffle hides nearly
// all of it. So this gives each start once, with the same order, and the counts have to be exact.
test "over all of the starts, each of eighty sites is visited exactly as often as published" {
  sites = List.filled_by(80, at => Site {
    name: "{at}",
    gain: 2 + at % 3,
    penalty: 2 - at % 3,
    minimum: Rate { visits: if at % 10 == 0 { 1 } else { 0 }, days: 2 },
  })

  plan = Plan(sites, 5)
  starts = plan.allocation.whole.to_int() else panic("the amounts are small")
  expect 256 < starts <= 65_536

  var times = Map<Text, Int>()
  for start in 0..starts {
    for at in 1..80 { Random.below.answer_next(at * 5 / 8) }
    Random.bytes.answer_next(copy u16(start).be_bytes()[..])
    for visit in plan.draw() { times.increment(visit.site) }
  }

  expect Random.bytes.calls.size == starts
  for outlook in plan.outlooks() {
    expect Fraction.new(times.get(outlook.site) else 0, starts).compare(outlook.chance) == 0
  }
}
