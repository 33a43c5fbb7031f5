// Plans for an agency with five inspectors and eighty sites, and draws a week of visits. Then it
// does the same for a named team, of whom only one may enter a refinery.
import rounds { Fraction, Inspector, Plan, Rate, Site, TeamPlan }

const inspectors = 5
const weekdays = ["Mon", "Tue", "Wed", "Thu", "Fri"]

// Ten sites of each kind, of rising size. A larger site gains more, but the law sets one penalty.
fn agency_sites() -> List<Site> {
  kinds = [
    Site { name: "Refinery", gain: 900, penalty: 40_000, minimum: Rate { visits: 1, days: 14 } },
    Site { name: "Quarry", gain: 600, penalty: 15_000 },
    Site { name: "Landfill", gain: 450, penalty: 12_000 },
    Site { name: "Tannery", gain: 300, penalty: 9000 },
    Site { name: "Sawmill", gain: 200, penalty: 6000 },
    Site { name: "Dairy", gain: 120, penalty: 5000, minimum: Rate { visits: 1, days: 30 } },
    Site { name: "Garage", gain: 60, penalty: 2000 },
    Site { name: "Bakery", gain: 20, penalty: 1000 },
  ]

  var sites = List<Site>()
  for kind in kinds {
    for size in 1..=10 {
      sites.push(Site { ..kind, name: "{kind.name} {size}", gain: kind.gain * size })
    }
  }

  sites
}

fn agency_team(sites: [Site]) -> List<Inspector> {
  refineries = sites.map(site => site.name).filter(name => name.starts_with("Refinery"))
  others = ["Bob", "Cy", "Di", "Ed"].map(name => Inspector { name, barred_from: refineries })
  [Inspector { name: "Ann" }] + others
}

fn percent(chance: Fraction) -> Text { "{(100.0 * chance.to_float()).to_fixed(2)}%" }

fn dollars(amount: Fraction) -> Text {
  sign = if amount.sign() < 0 { "-" } else { "" }
  "{sign}${amount.to_float().abs().to_fixed(2)}"
}

fn print_row(site: Str, chance: Str, temptation: Str) {
  Console.print("{site.pad_end(12)}{chance.pad_start(8)}{temptation.pad_start(12)}")
}

fn main() {
  sites = agency_sites()
  plan = Plan.new(sites, inspectors)
  print_row("Site", "Chance", "Temptation")
  for outlook in plan.outlooks() {
    print_row(outlook.site, percent(outlook.chance), dollars(outlook.temptation))
  }

  if plan.largest_temptation() is some(largest) {
    Console.print("\nWith {inspectors} inspectors, cheating pays at most {dollars(largest)} a day.")
  }

  Console.print("It would take {rounds.staff_to_deter(sites)} to deter everyone.\n")
  for day in weekdays {
    Console.print("{day}: {plan.draw().map(visit => visit.site).join(", ")}")
  }

  show_team(sites)
}

fn show_team(sites: [Site]) {
  team = agency_team(sites)
  plan = TeamPlan.new(sites, team)
  if plan.largest_temptation() is some(largest) {
    Console.print(
      "\nIf only Ann may enter a refinery, cheating pays at most {dollars(largest)} a day."
    )
  }

  Console.print(
    "It would take {rounds.extra_staff_to_deter(sites, team)} more to deter everyone.\n"
  )
  Console.print("{"Site".pad_end(12)}{team.map(inspector => inspector.name.pad_start(8)).join("")}")
  workloads = plan.workloads()
  for at, site in sites {
    chances = workloads.map(load => percent(load.chances[at]).pad_start(8))
    Console.print("{site.name.pad_end(12)}{chances.join("")}")
  }

  Console.print("")
  for day in weekdays {
    visits = plan.draw().map(visit => "{visit.inspector} to {visit.site}")
    Console.print("{day}: {visits.join(", ")}")
  }
}
