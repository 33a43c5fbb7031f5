// What holds of every plan, or between two plans. None of this is compiled.
part of rounds

// No way to use the same staff, or fewer, leaves a smaller largest temptation.
pub proof fn no_plan_is_better(plan: Plan, rival: Split) {
  require rival.is_possible(plan.sites, plan.inspectors)
  claim if plan.largest_temptation() returns some(largest) {
    rival.tempts(plan.sites, largest.numerator(), largest.denominator())
  }

  prove every at in 0..plan.sites.size {
    rival.tempts(plan.sites, plan.split().payoff(plan.sites, at), plan.split().whole)
  } by {
    split.balanced_is_best(
      plan.split(),
      rival,
      plan.sites,
      plan.inspectors,
      plan.allocation.level.value(),
      at,
    )
  }
}

// Nor can it lower the second largest without raising the largest, and so on. That matters when a
// maximum holds the largest where it is.
pub proof fn no_plan_is_better_further_down(plan: Plan, rival: Split) {
  require rival.is_possible(plan.sites, plan.inspectors)
  claim every at in 0..plan.sites.size { plan.split().is_unbeaten_at(at, rival, plan.sites) } by {
    split.balanced_is_unbeaten(
      plan.split(),
      rival,
      plan.sites,
      plan.inspectors,
      plan.allocation.level.value(),
      at,
    )
  }
}

// Adding inspectors never raises the largest remaining temptation.
pub proof fn more_staff_never_tempts_more(fewer: Plan, more: Plan) {
  require fewer.sites == more.sites and fewer.inspectors <= more.inspectors
  claim if fewer.largest_temptation() returns some(before)
      and more.largest_temptation() returns some(after) {
    not before.is_below(after)
  }

  no_plan_is_better(more, fewer.split())
}

// An agency that hires the staff that `staff_to_deter` names always gets a plan for those sites.
pub proof fn named_staff_gets_a_plan(sites: List<Site>) {
  claim if staff_to_deter(sites) returns needed {
    needed >= 0 and not (Plan.new(sites, needed) fails)
  }
}

// A plan deters everyone exactly when it has at least the staff that `staff_to_deter` names.
pub proof fn enough_staff_deters(plan: Plan) {
  claim if staff_to_deter(plan.sites) returns needed {
    plan.split().deters(plan.sites) == (plan.inspectors >= needed)
  }

  // If any split of this staff deters everyone then the plan does, since it's at least as good.
  prove every way: Split {
    if way.is_possible(plan.sites, plan.inspectors) and way.deters(plan.sites) {
      plan.split().deters(plan.sites)
    }
  } by {
    prove every at in 0..plan.sites.size { plan.split().payoff(plan.sites, at) <= 0 } by {
      split.balanced_is_best(
        plan.split(),
        way,
        plan.sites,
        plan.inspectors,
        plan.allocation.level.value(),
        at,
      )
    }
  }
}

// A plan keeps to the bars and the minimums, and a site's chance is the sum of the team's there.
pub proof fn plan_is_possible(plan: TeamPlan) {
  claim plan.sharing().is_possible(plan.sites, permissions(plan.sites, plan.team), 0)
  claim every at in 0..plan.sites.size {
    plan.sharing().share(at) == plan.sharing().team_share(at)
      and plan.sharing().share(at) == grid.column_total(plan.schedule.shares, at)
  }

  audit.lawful_is_possible(plan.schedule, plan.sites, permissions(plan.sites, plan.team))
}

// No way to use the same team leaves a smaller largest temptation.
pub proof fn no_team_plan_is_better(plan: TeamPlan, rival: Sharing) {
  require rival.is_possible(plan.sites, permissions(plan.sites, plan.team), 0)
  claim if plan.largest_temptation() returns some(largest) {
    any at in 0..plan.sites.size {
      rival.payoff(plan.sites, at) * largest.denominator() >= largest.numerator() * rival.whole
    }
  }

  prove plan.sharing().is_unbeaten_by(rival, plan.sites)
}

// Lifting any number of bars never raises the largest remaining temptation.
pub proof fn fewer_bars_never_tempt_more(strict: TeamPlan, free: TeamPlan) {
  require strict.sites == free.sites and strict.team.size == free.team.size
  require every who, inspector in free.team {
    every bar in inspector.barred_from { is_barred(strict.team[who], bar) }
  }

  claim if strict.largest_temptation() returns some(before)
      and free.largest_temptation() returns some(after) {
    not before.is_below(after)
  }

  plan_is_possible(strict)
  no_team_plan_is_better(free, strict.sharing())
}

// Nor does adding an inspector, with any bars and at any place in the team.
pub proof fn larger_team_never_tempts_more(fewer: TeamPlan, more: TeamPlan, added: Int) {
  require fewer.sites == more.sites and 0 <= added < more.team.size
  require more.team.without(added) == fewer.team
  claim if fewer.largest_temptation() returns some(before)
      and more.largest_temptation() returns some(after) {
    not before.is_below(after)
  }

  plan_is_possible(fewer)
  sharing.idle_inspector_changes_nothing(
    fewer.sharing(),
    fewer.sites,
    permissions(fewer.sites, fewer.team),
    permissions(more.sites, more.team),
    added,
  )
  no_team_plan_is_better(more, fewer.sharing().with_idle(added))
}
