# rounds

A Stet package that sets inspection chances so that cutting corners pays as little as possible anywhere, and draws daily assignments with exactly those chances.

It gives each site its minimum coverage, and then raises coverage where cheating is most tempting until the staff is used up. To draw a day, it lays the chances end to end in a fresh random order, and samples them at even spacing from a random start. It then draws a roster, which gives those sites to different inspectors, with every way of doing so equally likely. Nothing is rounded along the way.

## Using it
Add it to your project with `stet add PATH/TO/THIS/FOLDER agency/rounds`. To draw visits, also put an indented line `may use Random` below its entry in your package.stet.

```stet
import agency/rounds { Plan, Rate, Site }

fn main() {
  sites: List<Site> = [
    Site { name: "mill", gain: 90, penalty: 10 },
    Site { name: "quarry", gain: 60, penalty: 40 },
    Site { name: "dairy", gain: 10, penalty: 90, minimum: Rate { visits: 1, days: 5 } },
  ]

  plan = Plan.new(sites, inspectors: 1)
  for outlook in plan.outlooks() {
    Console.print("{outlook.site}: chance {outlook.chance}, temptation {outlook.temptation}")
  }

  Console.print("{rounds.staff_to_deter(sites)} inspectors would deter everyone.")
  for visit in plan.draw() { Console.print("Inspector {visit.inspector} visits the {visit.site}.") }
}
```
```
mill: chance 11/20, temptation 35
quarry: chance 1/4, temptation 35
dairy: chance 1/5, temptation -10
2 inspectors would deter everyone.
Inspector 0 visits the mill.
```
The last line changes from run to run. demo/main.stet plans for five inspectors and eighty sites, and `stet build demo/main.stet -o tmp/demo` builds it.

| Call | What it does |
|-|-|
| `Plan.new(sites, inspectors)` | Sets the chances. It fails with `:duplicate_name(name)`, or with `:too_few_inspectors(needed)` if the minimums alone take more staff. |
| `plan.outlooks()` | Returns each site's chance and remaining temptation, in the order given. |
| `plan.largest_temptation()` | Returns the largest of those temptations, or none if there are no sites. |
| `plan.draw()` | Returns one day's visits, in rising order of inspector. Inspectors are numbered from 0, and each makes at most one. An idle inspector has no entry, so the numbers may have gaps. |
| `rounds.staff_to_deter(sites)` | Returns the fewest inspectors who meet every minimum and deter every site. It fails with `:duplicate_name(name)`, as `Plan.new` does. |

- **A name** is all that tells one site from another. "Mill", "mill" and "mill " are three sites, so tidy names that people typed before you pass them. An accented letter is the same whether it's stored as one character or two.
- **Gains and penalties** are whole numbers from 0 up, all in one unit, such as dollars or cents. Check a number from outside with `rounds.Amount.of(n)`. A negative amount or staff panics. So does a `Rate`, unless `days` is at least 1 and `visits` is from 0 to `days`, so check those yourself. For no minimum, leave it out.
- **Temptation** is what a site can expect to make by cheating for a day: `(1 - chance) * gain - chance * penalty`. It's deterred if that's zero or less. So a visit always catches a cheat, who then loses the gain as well. If your sites keep their gain when they're caught, pass `penalty - gain` as the penalty. (If that's negative, no inspection can deter the site, and this package can't plan for it.)
- **A minimum** is a daily chance. One visit in five days means 1/5 each day, and not that five days never pass without a visit, since a site could learn from that.
- **Who goes where** is drawn afresh each day, and so is who's idle. An inspector's daily chance of going to a site is the site's chance divided by the number of inspectors. Read `visit.inspector`, since a visit's place in the list isn't its inspector's number.
- **A `Fraction`** prints exactly, and has `lowest_terms()`, `compare(other)`, `sign()` and `to_float()`. With real amounts it can run to hundreds of digits, so show people the float.

Exact fractions grow with the number of sites, so time and memory grow with its square. With unrelated amounts of up to a million dollars in cents, a plan for 80 sites took 0.5 ms, one for 1,000 took 44 ms, and one for 10,000 took 3.5 s, and 1.5 GB with its outlooks. Printing every exact fraction grows faster still: it took 1 ms for 80 sites, 0.6 s for 1,000, and about 30 ms a site for 10,000. `to_float` doesn't have that cost.

## What's proved
These hold for any sites and any staff.

**Plans**
- Each site's chance is at least its minimum and at most 1, and its published temptation follows from that chance. The chances use up the staff, unless more visits would lower no site's temptation.
- No other chances that meet the minimums with the same staff leave a smaller largest temptation.
- Adding an inspector never raises the largest remaining temptation.
- A plan deters everyone exactly when it has at least the staff that `staff_to_deter` returns, and a plan for that many is never refused. `staff_to_deter` fails exactly when two sites share a name, and gives such a name.
- A plan is only refused if two sites share a name, or no use of the staff could meet the minimums. The refusal gives such a name, or the fewest inspectors who could meet them.
- A fraction's `compare` and `sign` are exact, and `lowest_terms` keeps its value.

**Draws**
- No site is assigned twice in a day, no inspector has two visits, and visits never outnumber the inspectors. Every visit goes to someone on the staff, and they come in rising order of inspector.
- A draw takes one random order of the sites and one random start, and never throws either away. Those two and the plan decide which sites are visited, so yesterday has no bearing on it.
- In any order, the fraction of the possible starts for which `draw` visits a site is exactly the chance that `outlooks` publishes for it.
- No start is favored. A try makes a number from fresh random bytes, and each number comes from equally many values of those bytes. The start is the first try that's in range, and more than half of the numbers are.
- No order is favored. Each order of all the sites comes from exactly one run of answers from `Random.below`.
- Once the sites are settled, a draw takes one roster from the whole staff, and never throws it away. Each site goes to the inspector that the roster names. Only fresh answers from `Random.below` decide the roster, so neither yesterday nor a site's chance has any bearing on it.
- No roster is favored. Each way of giving the day's sites to different inspectors comes from exactly one run of those answers.
- No inspector is favored. The runs that send one inspector to a site pair off, one for one, with those that send any other inspector there.

**Panics and ending**
- With valid input, `Plan.new`, `outlooks`, `largest_temptation`, `draw`, `staff_to_deter` and a fraction's `compare` and `sign` never panic. No division that's meant to be exact in them leaves a remainder.
- All of those but `draw` come to an end.

## Where the proofs stop
- They count starts, orders and rosters, and don't speak of probability. "Each site's daily chance is exactly the published fraction" and "an inspector's chance of going there is that fraction divided by the staff" follow from those counts if `Random` gives fair and independent numbers, which is assumed. A program that provides its own `Random` answers for that, and for its not panicking.
- A draw isn't proved to end, since any try for a start could be out of range. With fair numbers it takes fewer than two tries on average.
- They don't rule out running out of memory. Except in `draw` and `sign`, they also allow any recursion to run out of stack. The package has none of its own, but the `big` library multiplies and divides that way. They take that library's claims about its arithmetic as given, and `unicode`'s about which texts are the same.

## What's only tested, or checked as it runs
- `lowest_terms`, and so printing a fraction, uses a greatest common divisor that `big` doesn't prove. That it divides both parts is checked on every call, which would panic rather than round. That the terms are the lowest is tested, and so are the printed text and `to_float`, and that they don't panic. So is the wording of a refusal.
- How often two sites are visited together is only tested. Among eighty sites that are alike, no pair of sites comes up more or less often than chance allows.
- That a draw stays quick and small with the largest staff that an `Int` holds is only tested.
- That the chances equal those of a model which raises coverage a step at a time is tested.
- Whole draws are tested as well as proved. For eighty sites, the tests count each site's visits over every start, and over thousands of random days. They count each inspector's visits to each site too, over every roster of up to four inspectors, and over thousands of random days.
