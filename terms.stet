// The terms in which the claims speak of a plan and its days. None of this is compiled.
part of rounds

// The plan's chances.
pub spec fn Plan.split(self) -> Split { @allocation.split() }

// Whether a day that has this order and this start includes a visit to site `at`.
spec fn Plan.is_visited(self, at: Int, order: [Size], start: Int) -> Bool {
  lottery.is_picked(at, @allocation.shares, @allocation.whole.value(), order, start)
}

spec fn Plan.starts_with_visit(self, at: Int, order: [Size]) -> Int {
  range_list(0, @split().whole).count(start => @is_visited(at, order, start))
}

pub spec fn is_within(chance: Fraction, rate: Rate) -> Bool {
  chance.numerator() * rate.days <= rate.visits * chance.denominator()
}

pub spec fn undeterrable_names(sites: [Site]) -> [Text] {
  sites.filter(site => not site.is_deterrable()).map(site => site.name)
}

// The plan's chances.
pub spec fn TeamPlan.sharing(self) -> Sharing { @schedule.sharing(@sites.size) }

// A visit for each inspector who was sent somewhere, in the team's order.
spec fn TeamPlan.visits_for(self, sent: [Size?]) -> [TeamVisit] {
  if sent.is_empty() { return [] }
  (who, earlier) = (sent.size - 1, @visits_for(sent[..sent.size - 1]))
  if sent[who] is some(at) and who < @team.size and at < @sites.size {
    earlier + [TeamVisit { inspector: @team[who].name, site: @sites[at].name }]
  } else {
    earlier
  }
}

pub spec fn is_barred(inspector: Inspector, name: Str) -> Bool {
  any bar in inspector.barred_from { is_same_name(bar, name) }
}

// For each inspector, which sites they may visit.
pub spec fn permissions(sites: [Site], team: [Inspector]) -> [List<Bool>] {
  team.map(inspector => sites.map(site => not is_barred(inspector, site.name)))
}
