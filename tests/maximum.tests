// Worked examples for sites that have a maximum.
import rounds {
  Inspector, Plan, Problem, TeamPlan, TeamProblem, Undeterrable, extra_staff_to_deter,
  staff_to_deter,
}
import ./helpers/examples {
  ann, at_least, at_most, bakery, barred, bob, cy, dairy, mill, quarry, shed,
}
import ./helpers/published { chances, temptations, workloads }

test "the time that a maximum frees goes to the other sites" {
  sites = [mill, quarry, at_most(bakery, 1, 3)]
  expect chances(Plan(sites, 2)) == "59/60 41/60 1/3"
  expect temptations(Plan(sites, 2)) == "-25/3 -25/3 -10/3"
  expect staff_to_deter(sites) == 2
}

test "a maximum of a visit every day is the same as none" {
  sites = [mill, quarry, each(bakery, at_most(bakery, 7, 7))]
  expect chances(Plan(sites, 2)) == "29/30 2/3 11/30"
  expect staff_to_deter(sites) == 2
}

test "a maximum that isn't reached changes nothing" {
  expect chances(Plan([mill, quarry, each(bakery, at_most(bakery, 1, 3))], 1)) == "19/30 1/3 1/30"
}

test "time that no site can take is left idle" {
  expect chances(Plan([mill, quarry, at_most(bakery, 1, 3)], each(3, Int.max_value()))) == "1 1 1/3"

  sites = [quarry, at_most(bakery, 2, 5), dairy]
  expect chances(Plan(sites, 2)) == "1 2/5 3/5" and temptations(Plan(sites, 2)) == "-40 -10 -50"
  expect chances(Plan([quarry, at_most(bakery, 2, 5), at_most(dairy, 1, 5)], 2)) == "1 2/5 1/5"
}

test "a site with nothing at stake gets its minimum, and not its maximum" {
  sites = [bakery, at_most(at_least(dairy, 1, 5), 1, 4), at_most(at_least(shed, 1, 10), 1, 2)]
  expect chances(Plan(sites, 1)) == "13/20 1/4 1/10"
  expect chances(Plan(sites, 2)) == "1 1/4 1/10"
}

test "the other sites still come down when a maximum holds the most tempted one back" {
  sites = [at_most(mill, 1, 10), quarry, bakery]
  expect chances(Plan(sites, 1)) == "1/10 3/5 3/10" and temptations(Plan(sites, 1)) == "80 0 0"
  expect chances(TeamPlan(sites, [ann])) == "1/10 3/5 3/10"
}

test "a maximum may be no visits at all, or the same as the minimum" {
  sites = [at_most(mill, 0, 1), at_most(at_least(quarry, 1, 3), 2, 6), bakery]
  expect chances(Plan(sites, 1)) == "0 1/3 2/3"
  expect chances(TeamPlan(sites, [ann])) == "0 1/3 2/3"
}

test "a team shares a site's maximum" {
  sites = [mill, quarry, at_most(bakery, 1, 3)]
  plan = TeamPlan(sites, [ann, bob])
  expect chances(plan) == "59/60 41/60 1/3"
  expect workloads(plan) == ["Ann: 59/120 41/120 1/6", "Bob: 59/120 41/120 1/6"]
  expect extra_staff_to_deter(sites, plan.team) == 0
}

test "an inspector is idle once the sites that they may visit are at their maximums" {
  sites = [mill, quarry, at_most(dairy, 1, 5), at_most(bakery, 1, 2)]
  team: List<Inspector> = [ann, barred(bob, [mill, quarry])]
  plan = TeamPlan(sites, team)
  expect chances(plan) == "13/20 7/20 1/5 1/2"
  expect workloads(plan) == ["Ann: 13/20 7/20 0 0", "Bob: 0 0 1/5 1/2"]
  expect extra_staff_to_deter(sites, team) == 1

  larger = TeamPlan(sites, team + [cy])
  expect chances(larger) == "1 1 1/5 1/2"
  expect workloads(larger) == ["Ann: 1/2 1/2 0 0", "Bob: 0 0 1/5 1/2", "Cy: 1/2 1/2 0 0"]
  expect extra_staff_to_deter(sites, larger.team) == 0
}

test "the first site whose minimum is above its maximum is refused, whatever the staff" {
  no_room = at_most(at_least(each(dairy, shed), 1, 5), each(0, 1), 6)
  sites = [at_least(mill, 1, 1), no_room, at_most(at_least(quarry, 1, 1), 1, 2)]
  team = [ann, bob, cy][..each(0, 3)]
  expect Plan(sites, team.size) fails :minimum_above_maximum(name) and name == no_room.name
  expect staff_to_deter(sites) fails :minimum_above_maximum(name) and name == no_room.name
  expect TeamPlan(sites, team) fails :minimum_above_maximum(name) and name == no_room.name
  expect extra_staff_to_deter(sites, team) fails :minimum_above_maximum(name)
    and name == no_room.name
}

test "a slip in the names is refused before a minimum that's above its maximum" {
  no_room = at_most(at_least(dairy, 1, 5), 1, 6)
  expect Plan([no_room, mill, mill], 1) fails :duplicate_name("mill")
  expect TeamPlan([no_room], [barred(ann, [mill])]) fails :unknown_site(_)
}

test "a minimum and a maximum are compared exactly, for the longest periods" {
  most = Int.max_value()
  expect chances(Plan([at_most(at_least(mill, most - 2, most - 1), most - 1, most)], 1))
    == "{most - 1}/{most}"
  expect Plan(
    [at_most(at_least(mill, most - 1, most), most - 2, most - 1)],
    1,
  ) fails :minimum_above_maximum("mill")
}

test "no staff is said to deter a site whose maximum is too low" {
  sites = [at_most(mill, 1, 2), quarry, at_most(bakery, 0, 1), at_most(shed, 0, 1), dairy]
  expect temptations(Plan(sites, 100)) == "40 -40 30 0 -90"
  expect staff_to_deter(sites) fails :undeterrable(left)
    and left == Undeterrable { sites: ["mill", "bakery"], needed: 2 }

  expect extra_staff_to_deter(sites, [ann, barred(bob, sites)]) fails :undeterrable(left)
    and left == Undeterrable { sites: ["mill", "bakery"], needed: 1 }
}

test "the staff that's needed counts no visits beyond a maximum" {
  sites = [at_most(mill, 2, 5), quarry]
  expect staff_to_deter([mill, quarry]) == 2 and temptations(Plan(sites, 1)) == "50 0"
  expect staff_to_deter(sites) fails :undeterrable(left) and left.needed == 1
  expect extra_staff_to_deter(sites, [ann]) fails :undeterrable(left) and left.needed == 0
}

test "a plan is refused for its minimums, and a count of staff for a maximum that's too low" {
  fixed_mill = at_most(at_least(mill, 1, 2), 1, 2)
  sites = [fixed_mill, at_least(quarry, 1, 1), at_least(dairy, 1, 1)]
  expect TeamPlan(sites, [ann]) fails problem
    and "{problem}" == "the minimum coverage of mill, quarry, dairy takes 2 more inspectors"
  expect extra_staff_to_deter(sites, [ann]) fails :undeterrable(left)
    and left == Undeterrable { sites: ["mill"], needed: 2 }
  expect staff_to_deter(sites) fails :undeterrable(left)
    and left == Undeterrable { sites: ["mill"], needed: 3 }
  expect Plan([fixed_mill], 0) fails problem
    and "{problem}" == "the sites' minimum coverage takes 1 inspector"
}

test "a maximum that leaves a temptation of exactly zero deters its site" {
  expect staff_to_deter([at_most(bakery, 3, 10)]) == 1
  expect extra_staff_to_deter([at_most(bakery, 3, 10)], []) == 1

  just_under = at_most(bakery, 2_999_999_999_999_999_999 / 2, 5_000_000_000_000_000_000)
  expect staff_to_deter([just_under]) fails :undeterrable(_)
  expect extra_staff_to_deter([just_under], []) fails :undeterrable(_)
}

test "the refusals about a maximum can be shown to people" {
  no_room = "the minimum coverage of dairy is above its maximum"
  expect "{Problem.minimum_above_maximum("dairy")}" == no_room
  expect "{TeamProblem.minimum_above_maximum("dairy")}" == no_room

  left = Undeterrable { sites: ["mill", "bakery"], needed: 2 }
  tempted = "no staff can deter mill, bakery within the maximum coverage"
  expect "{Problem.undeterrable(left)}" == tempted and "{TeamProblem.undeterrable(left)}" == tempted
}
