# rounds

A Stet package that sets inspection chances so that cutting corners pays as little as possible anywhere, and draws daily assignments with exactly those chances.

It gives each site its minimum coverage, and then raises coverage where cheating is most tempting until the staff is used up, but never past [a site's maximum](#a-maximum). To draw a day, it lays the chances end to end in a fresh random order, and samples them at even spacing from a random start. It then draws a roster, which gives those sites to different inspectors, with every way of doing so equally likely. Nothing is rounded along the way.

It can also plan for [a named team](#a-named-team), whose inspectors can't all go everywhere.

## Using it
Add it to your project with `stet add PATH/TO/THIS/FOLDER agency/rounds`. To draw visits, also put an indented line `may use Random` below its entry in your package.stet.

```stet
import agency/rounds { Plan, Rate, Site }

fn main() {
  sites: List<Site> = [
    Site { name: "mill", gain: 90, penalty: 10 },
    Site { name: "quarry", gain: 60, penalty: 40 },
    Site { name: "dairy", gain: 10, penalty: 90, minimum: Rate { visits: 1, days: 5 } },
  ]

  plan = Plan.new(sites, inspectors: 1)
  for outlook in plan.outlooks() {
    Console.print("{outlook.site}: chance {outlook.chance}, temptation {outlook.temptation}")
  }

  Console.print("{rounds.staff_to_deter(sites)} inspectors would deter everyone.")
  for visit in plan.draw() { Console.print("Inspector {visit.inspector} visits the {visit.site}.") }
}
```
```
mill: chance 11/20, temptation 35
quarry: chance 1/4, temptation 35
dairy: chance 1/5, temptation -10
2 inspectors would deter everyone.
Inspector 0 visits the mill.
```
The last line changes from run to run. demo/main.stet plans for five inspectors and eighty sites, and `stet build demo/main.stet -o tmp/demo` builds it.

| Call | What it does |
|-|-|
| `Plan.new(sites, inspectors)` | Sets the chances. It fails with `:duplicate_name(name)`, with `:minimum_above_maximum(name)`, or with `:too_few_inspectors(needed)` if the minimums alone take more staff, in that order. |
| `plan.outlooks()` | Returns each site's chance and remaining temptation, in the order given. |
| `plan.largest_temptation()` | Returns the largest of those temptations, or none if there are no sites. |
| `plan.draw()` | Returns one day's visits, in rising order of inspector. Inspectors are numbered from 0, and each makes at most one. An idle inspector has no entry, so the numbers may have gaps. |
| `rounds.staff_to_deter(sites)` | Returns the fewest inspectors who meet every minimum and deter every site. It fails in the first two ways that `Plan.new` does, or with `:undeterrable` if a maximum is too low to deter its site. |

- **A name** is all that tells one site from another. "Mill", "mill" and "mill " are three sites, so tidy names that people typed before you pass them. An accented letter is the same whether it's stored as one character or two.
- **Gains and penalties** are whole numbers from 0 up, all in one unit, such as dollars or cents. Check a number from outside with `rounds.Amount.of(n)`. A negative amount or staff panics. So does a `Rate`, unless `days` is at least 1 and `visits` is from 0 to `days`, so check those yourself. For no minimum or no maximum, leave it out.
- **Temptation** is what a site can expect to make by cheating for a day: `(1 - chance) * gain - chance * penalty`. It's deterred if that's zero or less. So a visit always catches a cheat, who then loses the gain as well. If your sites keep their gain when they're caught, pass `penalty - gain` as the penalty. (If that's negative, no inspection can deter the site, and this package can't plan for it.)
- **A minimum** is a daily chance. One visit in five days means 1/5 each day, and not that five days never pass without a visit, since a site could learn from that.
- **Who goes where** is drawn afresh each day, and so is who's idle. An inspector's daily chance of going to a site is the site's chance divided by the number of inspectors. Read `visit.inspector`, since a visit's place in the list isn't its inspector's number.
- **Some sites may never be visited on the same day,** so a visit to one shows that the other is safe. That comes from the even spacing. With three quarries (60, 40), two dairies (10, 90) and a staff of two, the dairies are never both visited.
- **A `Fraction`** prints exactly, and has `lowest_terms()`, `compare(other)`, `sign()` and `to_float()`. With real amounts it can run to hundreds of digits, so show people the float.

Exact fractions grow with the number of sites, so [time and memory](#time-and-memory) grow with its square. No list is refused for its length.

## A maximum
Any site can have a maximum, so that it isn't visited too often, with a plain staff or with a team.

```stet
import agency/rounds { Plan, Rate, Site }

fn main() {
  sites: List<Site> = [
    Site { name: "quarry", gain: 60, penalty: 40 },
    Site { name: "bakery", gain: 30, penalty: 70, maximum: Rate { visits: 2, days: 5 } },
    Site { name: "dairy", gain: 10, penalty: 90 },
  ]

  for outlook in Plan.new(sites, inspectors: 2).outlooks() {
    Console.print("{outlook.site}: chance {outlook.chance}, temptation {outlook.temptation}")
  }
}
```
```
quarry: chance 1, temptation -40
bakery: chance 2/5, temptation -10
dairy: chance 3/5, temptation -50
```
Without its maximum, the bakery's chance would be 3/5.

- **A maximum is a daily chance,** as a minimum is. Two visits in five days means at most 2/5 each day, so a site may still get three visits in some five days. Leaving it out is the same as one visit in one day.
- **The time that it frees** goes to the other sites, and time that no site can take is left idle.
- **A minimum above its maximum** is refused with `:minimum_above_maximum(name)`, which gives the first such site.
- **A maximum can be too low to deter its site.** There's still a plan, and it shows the temptation that's left. But no staff deters everyone, so `staff_to_deter` and `extra_staff_to_deter` fail with `:undeterrable(Undeterrable { sites, needed })`. `sites` names each such site, in the order given. `needed` is the count with no visits beyond the maximums: the fewest inspectors, or extra inspectors, who can give those sites their maximums, and deter the rest and meet their minimums.

## A named team
A team is a list of inspectors, each with a name and the names of any sites that they're barred from. Each makes at most one visit a day.

```stet
import agency/rounds { Inspector, Site, TeamPlan }

fn main() {
  sites: List<Site> = [
    Site { name: "mill", gain: 90, penalty: 10 },
    Site { name: "quarry", gain: 60, penalty: 40 },
    Site { name: "tannery", gain: 60, penalty: 40 },
  ]

  team: List<Inspector> = [
    Inspector { name: "Ann" },
    Inspector { name: "Bob", barred_from: ["mill"] },
  ]

  plan = TeamPlan.new(sites, team)
  for outlook in plan.outlooks() { Console.print("{outlook.site}: chance {outlook.chance}") }
  for load in plan.workloads() { Console.print("{load.inspector}: {load.chances}") }

  Console.print("{rounds.extra_staff_to_deter(sites, team)} more would deter everyone.")
  for visit in plan.draw() { Console.print("{visit.inspector} visits the {visit.site}.") }
}
```
```
mill: chance 13/15
quarry: chance 17/30
tannery: chance 17/30
Ann: [13/15, 1/15, 1/15]
Bob: [0, 1/2, 1/2]
1 more would deter everyone.
Ann visits the mill.
Bob visits the tannery.
```
The last two lines change from run to run. The demo also plans for a team of five, of whom only one may enter a refinery.

| Call | What it does |
|-|-|
| `TeamPlan.new(sites, team)` | Sets the chances, or fails with a `TeamProblem`. |
| `plan.outlooks()`, `plan.largest_temptation()` | Return the same things as for a plain staff. |
| `plan.workloads()` | Returns each inspector's name and their daily `chances` of going to each site, in the orders given. At a site, these add up to its chance. |
| `plan.draw()` | Returns one day's visits, each with an inspector's name and a site's, in the team's order. An idle inspector has no entry. |
| `rounds.extra_staff_to_deter(sites, team)` | Returns the fewest extra inspectors, barred from nothing, with whom every minimum is met and every site is deterred. It works even if the team alone can't meet the minimums. It fails with `:undeterrable` if a maximum is too low to deter its site. |

- **Sites' chances** make the largest temptation as small as the bars, minimums and maximums allow, then the second largest, and so on. A site with no gain and no penalty gets only its minimum, and one that nobody may visit has a chance of 0. With no bars, they're those of a plain staff of that size.
- **Who goes** is spread as evenly as the bars allow, without changing any site's chance. The largest of all the inspectors' chances is as small as it can be, then the second largest, and so on. Unlike a plain staff's, the ways to give out a day's sites needn't be equally likely.
- **Districts** are drawn separately, so what one does on a day says nothing about what another does. Two inspectors are in the same district if both have a chance above 0 of going to some site, or if a chain of such colleagues links them. A district's number of visits in a day is the sum of its chances, rounded up or down.
- **Within one district, some sites may never be visited on the same day,** so a visit to one shows that the other is safe. If a district's chances add up to 1, say, it makes exactly one visit a day.
- **A draw** takes a district's inspectors and sites in a fresh random order, and has inspectors trade chances with each other until each is 0 or 1. A toss decides which way each trade goes, with odds that change no chance on average.
- **Inspectors' names and bars** compare as sites' names do. Repeating a bar is harmless.

A refusal is the first of these that applies. `TeamPlan.new` never gives the sixth, and `extra_staff_to_deter` never gives the fifth.
1. `:duplicate_name(name)`: two sites share a name.
2. `:duplicate_inspector(name)`: two inspectors share a name.
3. `:unknown_site(Bar { inspector, site })`: a bar names no listed site. It's the first such bar.
4. `:minimum_above_maximum(name)`: a site's minimum is above its maximum. It's the first such site.
5. `:unmet_minimums(Shortfall { sites, extra_inspectors })`: the team can't meet the minimums. A group of sites falls short by the sum of its minimums, less the number of inspectors who may visit any of them. This names the group that falls shortest, or the smallest on a tie, in the sites' order. `extra_inspectors` is its shortfall rounded up, which is how many more would meet the minimums.
6. `:undeterrable(Undeterrable { sites, needed })`: some sites' [maximums](#a-maximum) are too low to deter them.

## Time and memory
These are from a built program, run alone, and memory is its peak. The same work has taken up to twice as long in other runs, so allow for that. Unless a row says otherwise, the amounts are unrelated, and up to a million dollars in cents.

**A plain staff**

| Sites | Inspectors | A plan and its outlooks | Sorting by `compare` | A draw | Memory |
|-|-|-|-|-|-|
| 80 | 5 | 0.5 ms | 0.02 ms | 0.02 ms | under 15 MB |
| 1,000 | 50 | 60 ms | 3 ms | 0.5 ms | 16 MB |
| 5,000 | 250 | 0.8 s | 0.1 s | 7 ms | 350 MB |
| 10,000 | 500 | 2.9 s | 0.4 s | 22 ms | 1.3 GB |
| 20,000 | 1,000 | 12 s | 1.2 s | 70 ms | 4.8 GB |
| 200,000 that are alike | 500 | 0.6 s | 2 ms | 24 ms | 95 MB |

`compare` is quick for the fractions of one plan. Comparing those of two different plans takes long multiplication, which took 1.4 ms a time for 5,000 sites. Printing exact fractions is slower still: every chance and temptation took 0.6 ms for 80 sites, 0.4 s for 1,000, and an average of 14 ms a site for 10,000. `to_float` doesn't have that cost.

**A team**

"With limits" gives each site a minimum of 1 visit in 365 days and a maximum of 1 in 7. "Close gains" are within 1% of each other, so most sites get a chance of their own, which gives the longest fractions. The slowest plan and draw are the worst seen over many patterns of bars, from none to nearly all. Memory is for a plan with a draw or its workloads, with no bars or 2% of the pairs barred.

| Sites | Inspectors | A plan with no bars | The slowest plan | The slowest draw | Memory |
|-|-|-|-|-|-|
| 200, with close gains | 30 | 12 ms | 0.1 s | 40 ms | under 15 MB |
| 200, with amounts and periods near the largest `Int` | 30 | 90 ms | 0.3 s | 0.11 s | 45 MB |
| 1,000, with limits | 50 | 0.2 s | 0.7 s | 0.5 s | 85 MB |
| 1,000 | 100 | 0.2 s | 0.7 s | 0.8 s | 280 MB |
| 1,000, with limits | 100 | 0.2 s | 1 s | 0.8 s | 130 MB |
| 1,000, with close gains | 100 | 0.8 s | 7 s | 4.4 s | 800 MB |
| 3,000 that are alike | 30 | 40 ms | 0.7 s | 0.4 s | under 15 MB |
| 3,000, with limits | 30 | 1.1 s | 3.6 s | 5.5 s | 380 MB |

A draw can take longer than its plan. For 3,000 sites with close gains, and 30 inspectors with 2% of the pairs barred, a plan took 4.7 s, a draw 32 s, and the two 1.8 GB.

## What's proved
These hold for any sites, and any staff or team. A site's *limits* are its minimum and its maximum.

**Plans for a plain staff**
- Each site's chance is within its limits, and its published temptation follows from that chance.
- The staff is used up, unless more visits within the maximums would lower no site's temptation.
- No other use of the same staff, within the limits, leaves a smaller largest temptation. The second largest is then as small as it can be, and so on.
- Adding an inspector never raises the largest remaining temptation.
- A plan is only refused if two sites share a name, a minimum is above its maximum, or the staff can't meet the minimums. The refusal gives that name, the first such site, or the fewest inspectors who could meet them.
- A fraction's `compare` and `sign` are exact, and `lowest_terms` keeps its value.

**The staff that deters everyone**
- A plan deters everyone exactly when it has at least the staff that `staff_to_deter` returns. A plan for that many is never refused.
- `staff_to_deter` fails exactly when two sites share a name, a minimum is above its maximum, or a site is still tempted at its maximum, in that order. It gives that name, the first such site, or all such sites.
- In the last case, `needed` is the fewest inspectors who could keep to the limits and leave each site either deterred or at its maximum.

**Draws for a plain staff**

A draw takes three things at random: an *order* in which to lay out the sites' chances, a *start* from which to sample them, and a *roster* of who goes where.
- No site is assigned twice in a day, no inspector has two visits, and visits never outnumber the inspectors. Every visit goes to someone on the staff, and they come in rising order of inspector.
- Yesterday has no bearing on a draw. It takes one fresh order, start and roster, and never throws one away. The plan, the order and the start decide which sites are visited, and the roster then decides who goes.
- Each site is visited as often as published. Whatever the order, the fraction of the possible starts that lead to a visit is exactly the site's chance.
- No order, start or roster is favored. Each comes from just as many of `Random`'s possible answers as any other. The rosters are all the ways to give the day's sites to different inspectors.
- No inspector is favored. As many of those answers send one inspector to a site as send any other, whatever the site's chance is.

**A team's refusals, and the extra staff that deters everyone**
- Two sites or two inspectors that share a name, a bar that names no listed site, and a minimum above its maximum are always refused, in that order. The refusal gives that name, the first such bar and its inspector, or the first such site. `extra_staff_to_deter` fails in the same way.
- Otherwise a plan is only refused if the team can't meet the minimums, and the refusal gives the fewest extra inspectors who could. Which sites it names is only tested.
- `extra_staff_to_deter` returns the fewest extra inspectors with whom the team could deter every site, within the limits and bars.
- Its only other failure comes exactly when a site is still tempted at its maximum. It then gives all such sites, and the fewest extra inspectors who could leave each site either deterred or at its maximum.

**A team's chances, which are checked on every call**

The search for a team's chances isn't proved. `TeamPlan.new` checks its answer, and would panic rather than return one that fails. It's proved that these hold for any plan that passes that check.
- An inspector's chance is 0 at a site that they're barred from, and their chances add up to at most 1. At each site, the inspectors' chances add up to exactly the site's.
- Each site's chance is within its limits, and is just its minimum if it has no gain and no penalty. Its published temptation follows from that chance.
- No other use of the team, within the limits and bars, leaves a smaller largest temptation. The second largest is then as small as it can be, and so on.
- Adding an inspector or lifting a bar never raises the largest remaining temptation.

The check doesn't look at how evenly a site is shared among the inspectors. That's only tested.

**Draws for a team**

A draw has inspectors trade chances until each is 0 or 1, and a random *toss* decides each trade.
- Nobody is sent to a site that they're barred from, no site is assigned twice in a day, and nobody has two visits. The visits come in the team's order.
- Yesterday has no bearing on a draw. It starts from the published chances, only its tosses change them, and no toss is thrown away. An inspector goes to a site just when that chance ends at 1.
- Districts are drawn separately. A plan's districts are just those that chains of colleagues make. Each is drawn once, from its own chances alone and with its own tosses, and nothing else decides where its inspectors go.
- Each toss is fair. Averaged over `Random`'s possible answers, it changes no chance, whatever the earlier tosses did.

**Panics and ending**
- With valid input, `Plan.new`, `staff_to_deter`, a fraction's `compare` and `sign`, and either kind of plan's `outlooks`, `largest_temptation` and `draw` never panic. Nor does `workloads`.
- All of those but `draw` come to an end.
- Neither is proved of `TeamPlan.new` or `extra_staff_to_deter`. What's said of those two above holds whenever they give an answer or a refusal.

## Where the proofs stop
- **`Random` is assumed to be fair,** with each number independent of the others. The proofs count its possible answers, and don't speak of probability. That a site or an inspector has exactly the published daily chance follows from those counts, but the prover doesn't check that last step. For a team, the step is to average over all of a day's tosses. That districts are independent follows in the same way from their being drawn separately. A program that provides its own `Random` answers for its being fair, and for its not panicking.
- **A draw isn't proved to end.** When a random number is too large for a start or a toss, the draw tries another. More than half of the numbers fit, so that takes fewer than two tries on average. Nor is it proved that each toss brings at least one chance to 0 or 1.
- **Nothing is proved about time or memory.** Except in `sign`, `workloads` and a plain staff's `draw`, the proofs also allow any recursion to run out of stack. The package has none of its own, but the `big` library multiplies and divides that way.
- **Two libraries' claims are taken as given:** `big`'s about its arithmetic, and `unicode`'s about which texts are the same.

## What's only tested, or checked as it runs
- `lowest_terms`, and so printing a fraction, uses a greatest common divisor that `big` doesn't prove. That it divides both parts is checked on every call, which would panic rather than round. That the terms are the lowest is tested, and so are the printed text and `to_float`, and that they don't panic. So is the wording of a refusal.
- How often two sites are visited together is only tested. Among eighty sites that are alike, no pair of sites comes up more or less often than chance allows.
- That a draw stays quick and small with the largest staff that an `Int` holds is only tested.
- That a plan's chances or temptations can be sorted in seconds is only tested, in a built program with 5,000 sites.
- That the chances equal those of a model which raises coverage a step at a time is tested, with and without maximums.
- After an `:undeterrable`, a plan with the staff that's `needed` leaves each site deterred or at its maximum, and one with one fewer doesn't. That's only tested, for a plain staff and for a team.
- Whole draws are tested as well as proved. For eighty sites, the tests count each site's visits over every start, and over thousands of random days. They count each inspector's visits to each site too, over every roster of up to four inspectors, and over thousands of random days.

**For a team**
- That `TeamPlan.new` and `extra_staff_to_deter` come to an end and don't panic is only tested. So is a plan's speed, in built programs with up to 100 inspectors or 3,000 sites, and a draw's, with 30 inspectors and 200 sites. slow/large_teams.sh, which is run by hand, times the plans that take longest.
- That the inspectors' chances are spread as evenly as they can be is only tested. For generated teams, the tests look for any way to hand visits around that would be more even.
- The sites' chances, the group that a refusal names and the number to hire are compared with a model that looks at every group of sites. It's also tested that a team with no bars gets a plain staff's chances, and that the plan for a team which hires that number deters everyone.
- That a district's number of visits is the sum of its chances, rounded up or down, is only tested. For generated teams, the tests also compare each district's days with the rest of the team's, and find no link.
- How much the days vary is only tested, and depends on the chances. For twenty alike sites and five inspectors, 2,000 days have every pair of sites, and at least 1,900 of them differ.
- The tests work out each inspector's chances exactly, over every run of tosses for three inspectors and three sites, and count visits over thousands of random days.
