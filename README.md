# rounds

This Stet package is for an agency that has more sites to inspect than inspectors to send, such as five inspectors for eighty sites. The sites can learn any fixed rota, and cut corners on the days when nobody comes.

You tell it what each site gains by breaking the rules, and what it pays if it's caught. It gives each site a daily chance of a visit, so that cheating pays as little as possible anywhere, and then it draws each day's visits with exactly those chances. It also tells you how many inspectors would deter everyone. You can plan for a plain number of inspectors, or for [a named team](#a-named-team) who can't all go everywhere.

**It's proved** that no other use of the staff leaves a smaller largest temptation, that each site's chance is within its limits, and that no draw repeats a site, sends an inspector twice or breaks a bar. It's also proved that each random step of a draw is fair, if `Random` is. A team's chances are found by a search that isn't proved, so they're **checked on every call**. Speed, printed text, and how evenly a team shares its work are **only tested**. [A later section](#whats-proved-and-whats-only-tested) has the details.

## Making a plan and drawing a day
First make a program, and add this package to it.

```sh
stet new inspections tool empty
cd inspections
stet add PATH/TO/THIS/FOLDER agency/rounds
```

A draw needs random numbers. So in package.stet, put the indented line `  may use Random` below the line that starts with `package agency/rounds`. Then put this in src/main.stet, and run it with `stet run`.

```stet
import agency/rounds { Plan, Rate, Site }

fn main() {
  sites: List<Site> = [
    Site { name: "mill", gain: 90, penalty: 10 },
    Site { name: "quarry", gain: 60, penalty: 40 },
    Site { name: "dairy", gain: 10, penalty: 90, minimum: Rate { visits: 1, days: 5 } },
  ]

  plan = Plan.new(sites, inspectors: 1)
  for outlook in plan.outlooks() {
    Console.print("{outlook.site}: chance {outlook.chance}, temptation {outlook.temptation}")
  }

  Console.print("{rounds.staff_to_deter(sites)} inspectors would deter everyone.")
  for visit in plan.draw() { Console.print("Inspector {visit.inspector} visits the {visit.site}.") }
}
```
```
mill: chance 11/20, temptation 35
quarry: chance 1/4, temptation 35
dairy: chance 1/5, temptation -10
2 inspectors would deter everyone.
Inspector 0 visits the mill.
```
The last line changes from run to run. For a larger example, `stet run demo/main.stet` in this folder plans for five inspectors and eighty sites.

## A plain staff
A plain staff is a number of inspectors, each of whom may go anywhere.

| Call | What it does |
|-|-|
| `Plan.new(sites, inspectors)` | Sets the chances. It fails with `:duplicate_name(name)`, with `:minimum_above_maximum(name)`, or with `:too_few_inspectors(needed)` if the minimums alone take more staff, in that order. |
| `plan.outlooks()` | Returns each site's chance and remaining temptation, in the order given. |
| `plan.largest_temptation()` | Returns the largest of those temptations, or none if there are no sites. |
| `plan.draw()` | Returns one day's visits, in rising order of inspector. Inspectors are numbered from 0, and each makes at most one. An idle inspector has no entry, so the numbers may have gaps. |
| `rounds.staff_to_deter(sites)` | Returns the fewest inspectors who meet every minimum and deter every site. It fails in the first two ways that `Plan.new` does, or with `:undeterrable` if a maximum is too low to deter its site. |

- **A name** is all that tells one site from another. "Mill", "mill" and "mill " are three sites, so tidy names that people typed before you pass them. An accented letter is the same whether it's stored as one character or two.
- **Gains and penalties** are whole numbers from 0 up, all in one unit, such as dollars or cents. Check a number from outside with `rounds.Amount.of(n)`. A negative amount or staff panics. So does a `Rate`, unless `days` is at least 1 and `visits` is from 0 to `days`, so check those yourself. For no minimum or no maximum, leave it out.
- **Temptation** is what a site can expect to make by cheating for a day: `(1 - chance) * gain - chance * penalty`. It's deterred if that's zero or less. So a visit always catches a cheat, who then loses the gain as well. If your sites keep their gain when they're caught, pass `penalty - gain` as the penalty. (If that's negative, no inspection can deter the site, and this package can't plan for it.)
- **A minimum** is a daily chance. One visit in five days means 1/5 each day, and not that five days never pass without a visit, since a site could learn from that.
- **Who goes where** is drawn afresh each day, and so is who's idle. An inspector's daily chance of going to a site is the site's chance divided by the number of inspectors. Read `visit.inspector`, since a visit's place in the list isn't its inspector's number.
- **Some sites may never be visited on the same day,** so a visit to one shows that the other is safe. That comes from the even spacing. With three quarries (60, 40), two dairies (10, 90) and a staff of two, the dairies are never both visited.
- **A `Fraction`** prints exactly, and has `lowest_terms()`, `compare(other)`, `sign()` and `to_float()`. With real amounts it can run to hundreds of digits, so show people the float.

Exact fractions grow with the number of sites, so [time and memory](#time-and-memory) grow with its square. No list is refused for its length.

## A maximum
Any site can have a maximum, so that it isn't visited too often, with a plain staff or with a team.

```stet
import agency/rounds { Plan, Rate, Site }

fn main() {
  sites: List<Site> = [
    Site { name: "quarry", gain: 60, penalty: 40 },
    Site { name: "bakery", gain: 30, penalty: 70, maximum: Rate { visits: 2, days: 5 } },
    Site { name: "dairy", gain: 10, penalty: 90 },
  ]

  for outlook in Plan.new(sites, inspectors: 2).outlooks() {
    Console.print("{outlook.site}: chance {outlook.chance}, temptation {outlook.temptation}")
  }
}
```
```
quarry: chance 1, temptation -40
bakery: chance 2/5, temptation -10
dairy: chance 3/5, temptation -50
```
Without its maximum, the bakery's chance would be 3/5.

- **A maximum is a daily chance,** as a minimum is. Two visits in five days means at most 2/5 each day, so a site may still get three visits in some five days. Leaving it out is the same as one visit in one day.
- **The time that it frees** goes to the other sites, and time that no site can take is left idle.
- **A minimum above its maximum** is refused with `:minimum_above_maximum(name)`, which gives the first such site.
- **A maximum can be too low to deter its site.** There's still a plan, and it shows the temptation that's left. But no staff deters everyone, so `staff_to_deter` and `extra_staff_to_deter` fail with `:undeterrable(Undeterrable { sites, needed })`. `sites` names each such site, in the order given. `needed` is the count with no visits beyond the maximums: the fewest inspectors, or extra inspectors, who can give those sites their maximums, and deter the rest and meet their minimums.

## A named team
A team is a list of inspectors, each with a name and the names of any sites that they're barred from. Each makes at most one visit a day.

```stet
import agency/rounds { Inspector, Site, TeamPlan }

fn main() {
  sites: List<Site> = [
    Site { name: "mill", gain: 90, penalty: 10 },
    Site { name: "quarry", gain: 60, penalty: 40 },
    Site { name: "tannery", gain: 60, penalty: 40 },
  ]

  team: List<Inspector> = [
    Inspector { name: "Ann" },
    Inspector { name: "Bob", barred_from: ["mill"] },
  ]

  plan = TeamPlan.new(sites, team)
  for outlook in plan.outlooks() { Console.print("{outlook.site}: chance {outlook.chance}") }
  for load in plan.workloads() { Console.print("{load.inspector}: {load.chances}") }

  Console.print("{rounds.extra_staff_to_deter(sites, team)} more would deter everyone.")
  for visit in plan.draw() { Console.print("{visit.inspector} visits the {visit.site}.") }
}
```
```
mill: chance 13/15
quarry: chance 17/30
tannery: chance 17/30
Ann: [13/15, 1/15, 1/15]
Bob: [0, 1/2, 1/2]
1 more would deter everyone.
Ann visits the mill.
Bob visits the tannery.
```
The last two lines change from run to run. The demo also plans for a team of five, of whom only one may enter a refinery.

| Call | What it does |
|-|-|
| `TeamPlan.new(sites, team)` | Sets the chances, or fails with a `TeamProblem`. |
| `plan.outlooks()`, `plan.largest_temptation()` | Return the same things as for a plain staff. |
| `plan.workloads()` | Returns each inspector's name and their daily `chances` of going to each site, in the orders given. At a site, these add up to its chance. |
| `plan.draw()` | Returns one day's visits, each with an inspector's name and a site's, in the team's order. An idle inspector has no entry. |
| `rounds.extra_staff_to_deter(sites, team)` | Returns the fewest extra inspectors, barred from nothing, with whom every minimum is met and every site is deterred. It works even if the team alone can't meet the minimums. It fails with `:undeterrable` if a maximum is too low to deter its site. |

- **Sites' chances** make the largest temptation as small as the bars, minimums and maximums allow, then the second largest, and so on. A site with no gain and no penalty gets only its minimum, and one that nobody may visit has a chance of 0. With no bars, they're those of a plain staff of that size.
- **Who goes** is spread as evenly as the bars allow, without changing any site's chance. The largest of all the inspectors' chances is as small as it can be, then the second largest, and so on. Unlike a plain staff's, the ways to give out a day's sites needn't be equally likely.
- **Districts** are drawn separately, so what one does on a day says nothing about what another does. Two inspectors are in the same district if both have a chance above 0 of going to some site, or if a chain of such colleagues links them. A district's number of visits in a day is the sum of its chances, rounded up or down.
- **Within one district, some sites may never be visited on the same day,** so a visit to one shows that the other is safe. If a district's chances add up to 1, say, it makes exactly one visit a day.
- **Inspectors' names and bars** compare as sites' names do. Repeating a bar is harmless.

A refusal is the first of these that applies. `TeamPlan.new` never gives the sixth, and `extra_staff_to_deter` never gives the fifth.
1. `:duplicate_name(name)`: two sites share a name.
2. `:duplicate_inspector(name)`: two inspectors share a name.
3. `:unknown_site(Bar { inspector, site })`: a bar names no listed site. It's the first such bar.
4. `:minimum_above_maximum(name)`: a site's minimum is above its maximum. It's the first such site.
5. `:unmet_minimums(Shortfall { sites, extra_inspectors })`: the team can't meet the minimums. A group of sites falls short by the sum of its minimums, less the number of inspectors who may visit any of them. This names the group that falls shortest, or the smallest on a tie, in the sites' order. `extra_inspectors` is its shortfall rounded up, which is how many more would meet the minimums.
6. `:undeterrable(Undeterrable { sites, needed })`: some sites' [maximums](#a-maximum) are too low to deter them.

## What's proved, and what's only tested
The proofs hold for any sites, and any staff or team. A site's *limits* are its minimum and its maximum.

### Proved
- **A plain staff's plan is the best.** Each chance is within its site's limits, and each temptation follows from its chance. No other use of the staff leaves a smaller largest temptation, or then a smaller second largest, and so on. So adding an inspector never raises the largest. The staff is used up, unless more visits would help nowhere.
- **The counts of staff are the fewest that will do.** A plain plan deters everyone exactly when it has at least the staff that `staff_to_deter` returns, and a plan for that many is never refused. `extra_staff_to_deter` returns the fewest with whom the team could deter everyone. The `needed` of an `:undeterrable` is the fewest who could leave each site deterred or at its maximum.
- **Refusals are right.** Each is given just when it applies, in the order above, and holds the right name, bar, sites or number. But it's only tested which sites `:unmet_minimums` lists, and which name is given if several are repeated.
- **Every day is lawful.** No site is assigned twice, no inspector has two visits, and every visit goes to someone on the staff who isn't barred from it. The visits come in the staff's order.
- **A plain staff's draw is fair.** It takes a fresh order for the sites, a start from which to sample them, and a roster of who goes where. None of those is favored or thrown away, and nor is any inspector favored. In any order, the fraction of the starts that lead to a site's visit is exactly its chance.
- **A team's draw is fair.** It starts afresh from the published chances, and only random tosses change them, until each is 1 for a visit or 0 for none. No toss is thrown away, and on average none changes any chance. The districts are just those that chains of colleagues make, and each is drawn once, from its own chances alone.
- **Fractions are exact.** That covers `compare` and `sign`, and that `lowest_terms` keeps the value.
- **Most calls can't panic or hang.** With valid input, `Plan.new`, `staff_to_deter`, `compare`, `sign`, `workloads`, and either kind of plan's `outlooks`, `largest_temptation` and `draw` never panic. All of those but `draw` come to an end.

### Checked on every call
`TeamPlan.new` checks the answer that its search finds, and would panic rather than return one that fails. It's proved that a plan which passes keeps to the bars, the limits and each inspector's day, and that a site's chance is the sum of the inspectors' chances there. A site with nothing at stake has just its minimum, and each temptation follows from its chance. The plan is the best in the same sense as a plain staff's, so adding an inspector or lifting a bar never raises the largest temptation.

`lowest_terms`, and so printing a fraction, checks that its common divisor divides both parts, and would panic rather than round.

### Only tested
- `TeamPlan.new` and `extra_staff_to_deter` come to an end and don't panic. What's proved of them holds whenever they give an answer or a refusal.
- A team's work is spread as evenly as the bars allow, and a team with no bars gets a plain staff's chances.
- The plan for a team that hires its extra inspectors deters everyone. After an `:undeterrable`, the plan for the staff that's `needed` leaves each site deterred or at its maximum. With one fewer, neither plan does.
- A district's number of visits is the sum of its chances, rounded up or down.
- Among sites that are alike, no pair is visited together more often than another, and a team's days don't come from a short list.
- Fractions print in lowest terms, `to_float` is close, neither panics, and refusals are worded properly.
- Plans, draws and sorts take no longer than [the benchmarks](#working-on-the-package) allow, and a draw stays quick and small with the largest staff that an `Int` holds.

The tests also compare both kinds of plan with slow models, and count the visits over thousands of random days.

### Where the proofs stop
- **`Random` is assumed to be fair,** with each number independent of the others. The proofs count its possible answers, and don't speak of probability. That a site or an inspector has exactly the published daily chance follows from those counts, but the prover doesn't check that last step. For a team, the step is to average over all of a day's tosses. That districts are independent follows in the same way from their being drawn separately. A program that provides its own `Random` answers for its being fair, and for its not panicking.
- **A draw isn't proved to end.** When a random number is too large for a start or a toss, the draw tries another. More than half of the numbers fit, so that takes fewer than two tries on average. Nor is it proved that each toss brings at least one chance to 0 or 1.
- **Nothing is proved about time or memory.** Except in `sign`, `workloads` and a plain staff's `draw`, the proofs also allow any recursion to run out of stack. The package has none of its own, but the `big` library multiplies and divides that way.
- **Two libraries' claims are taken as given:** `big`'s about its arithmetic, and `unicode`'s about which texts are the same.

## Time and memory
These are from a built program, run alone, and memory is its peak. The same work has taken up to twice as long in other runs, so allow for that. Unless a row says otherwise, the amounts are unrelated, and up to a million dollars in cents.

**A plain staff**

| Sites | Inspectors | A plan and its outlooks | Sorting by `compare` | A draw | Memory |
|-|-|-|-|-|-|
| 80 | 5 | 0.5 ms | 0.02 ms | 0.02 ms | under 15 MB |
| 1,000 | 50 | 60 ms | 3 ms | 0.5 ms | 16 MB |
| 5,000 | 250 | 0.8 s | 0.1 s | 7 ms | 350 MB |
| 10,000 | 500 | 2.9 s | 0.4 s | 22 ms | 1.3 GB |
| 20,000 | 1,000 | 12 s | 1.2 s | 70 ms | 4.8 GB |
| 200,000 that are alike | 500 | 0.6 s | 2 ms | 24 ms | 95 MB |

`compare` is quick for the fractions of one plan. Comparing those of two different plans takes long multiplication, which took 1.4 ms a time for 5,000 sites. Printing exact fractions is slower still: every chance and temptation took 0.6 ms for 80 sites, 0.4 s for 1,000, and an average of 14 ms a site for 10,000. `to_float` doesn't have that cost.

**A team**

"With limits" gives each site a minimum of 1 visit in 365 days and a maximum of 1 in 7. "Close gains" are within 1% of each other, so most sites get a chance of their own, which gives the longest fractions. The slowest plan and draw are the worst seen over many patterns of bars, from none to nearly all. Memory is for a plan with a draw or its workloads, with no bars or 2% of the pairs barred.

| Sites | Inspectors | A plan with no bars | The slowest plan | The slowest draw | Memory |
|-|-|-|-|-|-|
| 200, with close gains | 30 | 12 ms | 0.1 s | 40 ms | under 15 MB |
| 200, with amounts and periods near the largest `Int` | 30 | 90 ms | 0.3 s | 0.11 s | 45 MB |
| 1,000, with limits | 50 | 0.2 s | 0.7 s | 0.5 s | 85 MB |
| 1,000 | 100 | 0.2 s | 0.7 s | 0.8 s | 280 MB |
| 1,000, with limits | 100 | 0.2 s | 1 s | 0.8 s | 130 MB |
| 1,000, with close gains | 100 | 0.8 s | 7 s | 4.4 s | 800 MB |
| 3,000 that are alike | 30 | 40 ms | 0.7 s | 0.4 s | under 15 MB |
| 3,000, with limits | 30 | 1.1 s | 3.6 s | 5.5 s | 380 MB |

A draw can take longer than its plan. For 3,000 sites with close gains, and 30 inspectors with 2% of the pairs barred, a plan took 4.7 s, a draw 32 s, and the two 1.8 GB.

## How it works
A plan gives each site its minimum, and then raises coverage where cheating is most tempting until the staff is used up, but never past a site's maximum. Nothing is rounded along the way.

To draw a day for a plain staff, it lays the chances end to end in a fresh random order, and samples them at even spacing from a random start. It then draws a roster, which gives those sites to different inspectors, with every way of doing so equally likely.

For a team, it takes each district's inspectors and sites in a fresh random order, and has the inspectors trade chances with each other until each is 0 or 1. A toss decides which way each trade goes, with odds that change no chance on average.

## Working on the package
Start with rounds.stet and team.stet, which have the calls. Each other source file begins by saying what it does, and NOTES.md lists the rules that must always hold. The helpers that the tests share are in tests/helpers.

A change has to pass the gate, which is `stet prove --thorough` and then `stet test --thorough --scripts`. The gate runs every script in test/, but not the one in slow/, so run that by hand.

| Script | What it checks |
|-|-|
| test/interface.sh | Importers are offered just the functions that it lists. |
| test/large_answers.sh | The answers are right for large inputs, which tests/large_answers.stet tries in a built program. |
| test/large_teams.sh | In bench/large_teams.stet, a plan takes under ten seconds for up to 100 inspectors and 1,000 sites, or 30 and 3,000. |
| slow/large_teams.sh | The same holds for the agencies and patterns of bars that take longer. |
| test/long_fractions.sh | In bench/long_fractions.stet, a plan takes under a minute and a draw under a second, for 30 inspectors and 200 sites with the largest amounts. |
| test/ranking.sh | In bench/ranking.stet, an exact sort of 5,000 sites takes under ten seconds, and so does a plain staff's plan with its sort. |
