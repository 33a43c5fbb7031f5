// Worked examples for a named team.
import rounds { Bar, Inspector, Shortfall, Site, TeamPlan, TeamProblem, extra_staff_to_deter }
import ./helpers/examples {
  ann, at_least, bakery, barred, bob, cy, dairy, mill, quarry, shed, tannery, twenty_sites,
}
import ./helpers/published { chances, temptations, workloads }

fn largest(plan: TeamPlan) -> Text { "{plan.largest_temptation() else panic("there are sites")}" }

test "a bar that others can make up for leaves the sites as they were" {
  sites = [mill, quarry, tannery]
  (free, limited) = (TeamPlan(sites, [ann, bob]), TeamPlan(sites, [ann, barred(bob, [mill])]))
  for plan in [free, limited] {
    expect chances(plan) == "13/15 17/30 17/30"
    expect extra_staff_to_deter(sites, plan.team) == 1
  }

  expect workloads(free) == ["Ann: 13/30 17/60 17/60", "Bob: 13/30 17/60 17/60"]
  expect workloads(limited) == ["Ann: 13/15 1/15 1/15", "Bob: 0 1/2 1/2"]
}

test "bars can leave sites tempted that a plain staff would deter" {
  sites = [mill, quarry, dairy, bakery]
  team: List<Inspector> = [ann, barred(bob, [mill, quarry])]
  plan = TeamPlan(sites, team)
  expect chances(plan) == "13/20 7/20 2/5 3/5"
  expect workloads(plan) == ["Ann: 13/20 7/20 0 0", "Bob: 0 0 2/5 3/5"]
  expect plan.outlooks().map(outlook => "{outlook.site} {outlook.temptation}")
    == ["mill 25", "quarry 25", "dairy -30", "bakery -30"]
  expect extra_staff_to_deter(sites, team) == 1 and rounds.staff_to_deter(sites) == 2

  larger = TeamPlan(sites, team + [cy])
  expect chances(larger) == "1 14/15 13/30 19/30" and largest(larger) == "-10"
  expect extra_staff_to_deter(sites, larger.team) == 0
}

test "a site that's visited every day is shared by those who may go there" {
  plan = TeamPlan([mill, quarry, tannery, bakery], [ann, bob, barred(cy, [mill])])
  expect chances(plan) == "1 23/30 23/30 7/15"
  expect workloads(plan)
    == ["Ann: 1/2 13/60 13/60 1/15", "Bob: 1/2 13/60 13/60 1/15", "Cy: 0 1/3 1/3 1/3"]
}

test "neither the order of the sites and the team nor the unit of money changes a chance" {
  sites = [bakery, tannery, quarry, mill].map(site => Site {
    ..site,
    gain: 100 * site.gain,
    penalty: 100 * site.penalty,
  })

  plan = TeamPlan(sites, [barred(cy, [mill]), bob, ann])
  expect chances(plan) == "7/15 23/30 23/30 1"
  expect workloads(plan)
    == ["Cy: 1/3 1/3 1/3 0", "Bob: 1/15 13/60 13/60 1/2", "Ann: 1/15 13/60 13/60 1/2"]
  expect temptations(plan) == "-5000/3 -5000/3 -5000/3 -1000"
}

test "a site that nobody may visit is left with its whole gain" {
  sites = [mill, quarry, dairy, at_least(shed, 1, 4)]
  plan = TeamPlan(sites, [barred(ann, [mill]), barred(bob, [mill, dairy])])
  expect chances(plan) == "0 1 3/4 1/4" and largest(plan) == "90"
  expect workloads(plan) == ["Ann: 0 1/4 3/4 0", "Bob: 0 3/4 0 1/4"]
  expect extra_staff_to_deter(sites, plan.team) == 1
}

test "a team may be empty" {
  sites = [mill, quarry, dairy, shed]
  plan = TeamPlan(sites, [])
  expect chances(plan) == "0 0 0 0" and plan.workloads().is_empty()
  expect extra_staff_to_deter(sites, []) == 2
}

test "a team may have no sites" {
  plan = TeamPlan([], [ann, bob][..each(0, 2)])
  expect plan.outlooks().is_empty() and plan.largest_temptation() is none
  expect workloads(plan) == plan.team.map(inspector => "{inspector.name}: ")
  expect extra_staff_to_deter([], plan.team) == 0
}

test "those who may go make up equally for one who's barred" {
  plan = twenty_sites()
  expect plan.outlooks().all(outlook => "{outlook.chance}" == "1/4")
  for who, load in plan.workloads() {
    for at, chance in load.chances {
      expect "{chance}" == if at == who { "0" } else if at < 5 { "1/16" } else { "1/20" }
    }
  }
}

test "unmet minimums are refused with the smallest of the groups that fall shortest" {
  sites = [at_least(mill, 2, 3), at_least(quarry, 1, 2), tannery, at_least(dairy, 1, 1)]
  team = [ann, barred(bob, [mill, quarry, tannery])]
  expect TeamPlan(sites, team) fails :unmet_minimums(short)
    and short == Shortfall { sites: ["mill", "quarry"], extra_inspectors: 1 }
  expect extra_staff_to_deter(sites, team) == 2

  expect TeamPlan(sites, []) fails :unmet_minimums(alone)
    and alone == Shortfall { sites: ["mill", "quarry", "dairy"], extra_inspectors: 3 }
}

fn expect_refused(sites: [Site], team: [Inspector], problem: TeamProblem) {
  expect TeamPlan(sites, team) fails e and e == problem
  expect extra_staff_to_deter(sites, team) fails e and e == problem
}

test "sites' names are checked first, then inspectors' names, and then bars" {
  slip = Inspector { name: "Ann", barred_from: ["Mill"] }
  daily = at_least(mill, 1, 1)
  expect_refused([mill, mill], [slip, ann], :duplicate_name("mill"))
  expect_refused([mill], [slip, ann], :duplicate_inspector("Ann"))
  expect_refused([mill], [slip], :unknown_site(Bar { inspector: "Ann", site: "Mill" }))
  expect_refused([daily, at_least(shed, 1, 1)], [slip], :unknown_site(Bar {
    inspector: "Ann",
    site: "Mill",
  }))
}

test "the first bar that names no site is the one that's given, as it was typed" {
  team = [
    barred(ann, [mill]),
    Inspector { name: "Bob", barred_from: ["mill", "cafe\u{301}", "bar"] },
    barred(cy, [shed]),
  ]

  expect_refused([mill], team, :unknown_site(Bar { inspector: "Bob", site: "cafe\u{301}" }))
}

test "inspectors' names compare as sites' names do" {
  team = ["Zo\u{eb}", "zo\u{eb}", "mill", "Zoe\u{308}"].map(name => Inspector { name })
  expect extra_staff_to_deter([mill], team[..3]) == 0
  expect_refused([mill], team, :duplicate_inspector("Zoe\u{308}"))
}

test "a bar holds if it's repeated, and however its accent is stored" {
  cafe = Site { ..mill, name: each("caf\u{e9}", "cafe\u{301}") }
  bar: Text = each("caf\u{e9}", "cafe\u{301}")
  team = [Inspector { name: "Ann", barred_from: List.filled(each(1, 2), bar) }]
  expect chances(TeamPlan([cafe], team)) == "0"
  expect chances(TeamPlan([mill], [barred(ann, [mill, mill])])) == "0"
  expect extra_staff_to_deter([cafe], team) == 1
}

test "a team's refusals can be shown to people" {
  expect "{TeamProblem.duplicate_name("mill")}" == "more than one site is named mill"
  expect "{TeamProblem.duplicate_inspector("Ann")}" == "more than one inspector is named Ann"
  expect "{TeamProblem.unknown_site(Bar { inspector: "Ann", site: "Mill" })}"
    == "Ann is barred from Mill, but no site has that name"

  short = Shortfall { sites: ["mill", "quarry"], extra_inspectors: 1 }
  expect "{TeamProblem.unmet_minimums(short)}"
    == "the minimum coverage of mill, quarry takes 1 more inspector"
}
