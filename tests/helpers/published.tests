// What a plan publishes, in forms that a test can compare.
import rounds { Outlook, Plan, TeamPlan }
import ./ratio { Ratio }

// Either kind of plan.
pub trait Published { site_outlooks(self) -> List<Outlook> }

pub Plan is Published {
  fn site_outlooks(self) -> List<Outlook> { @outlooks() }
}

pub TeamPlan is Published {
  fn site_outlooks(self) -> List<Outlook> { @outlooks() }
}

// As in "13/20 7/20 0".
pub fn chances<P: Published>(plan: P) -> Text {
  plan.site_outlooks().map(outlook => "{outlook.chance}").join(" ")
}

pub fn temptations<P: Published>(plan: P) -> Text {
  plan.site_outlooks().map(outlook => "{outlook.temptation}").join(" ")
}

// Each is as in "Bob: 0 1/2 1/2".
pub fn workloads(plan: TeamPlan) -> List<Text> {
  plan.workloads()
    .map(load => "{load.inspector}: {load.chances.map(chance => "{chance}").join(" ")}")
}

pub fn inspectors_chances(plan: TeamPlan) -> List<List<Ratio>> {
  plan.workloads().map(load => load.chances.map(chance => Ratio.of(chance)))
}
