# Reviews
The bugs in the reviews at 92bad20 and bcf4753 are fixed, and the owner has answered their questions. README.md and NOTES.md say what holds today.

## 2027-01-09, at 92bad20
I found one bug, which is in speed. I found no wrong answer, and no panic on valid input.

### Bug: a large team's plan takes minutes
**Input.** 1,000 sites, and a team with no bars. Site `i`, from 1 to 1,000, has a gain of `(i * i * 7919 + 12345) % 100_000_000` and a penalty of `(i * i * i * 104729 + 54321) % 100_000_000`, so up to a million dollars in cents. "With limits" gives every site a minimum of 1 visit in 365 days and a maximum of 1 in 7.

**The right answer** is a plan in seconds at most. With no bars, the sites' chances are a plain staff's, and each inspector has an equal part of each. `Plan.new` finds those chances in under 0.1 s.

**What it did,** in a built program, run alone. The team's chances matched the plain staff's each time.

| Inspectors | Sites | `Plan.new` | `TeamPlan.new` | A team's draw | Memory |
|-|-|-|-|-|-|
| 100 | 1,000, with limits | 0.07 s | 418 s | 13 s | 1 GB |
| 100 | 1,000 | 0.03 s | 105 s | 6.5 s | 470 MB |
| 50 | 1,000, with limits | 0.08 s | 81 s | 6 s | 520 MB |
| 50 | the first 500, with limits | 0.02 s | 24 s | 1.2 s | 140 MB |

A few bars don't help: with 2% of the pairs barred at random, 50 inspectors and 1,000 sites with other limits hadn't finished after 100 s.

The team's ticket only set a time for 30 inspectors and 200 sites, and that's met. But a larger agency is real input. README.md gives times for up to 10,000 sites with a plain staff, and doesn't warn that a team is so much slower. Its "at most 0.3 s" for 30 and 200 is low too: with no bars, and every gain from $900,000 to $1,000,000 in cents, a plan took 1.4 s.

### For the owner to decide
These look deliberate, but could hurt a user.
1. **Should one inspector's day give away another's?** Take a bakery (30, 70) and a dairy (10, 90), each with a maximum of 1 in 2. Ann is barred from the dairy, and Bob from the bakery. On each of 60,000 days exactly one of them went out, so a site that sees the other visited knows that it's safe. The chances are right, and a plain staff of two does the same, since a day's number of visits is always the sum of the chances, rounded up or down. But Ann and Bob share no site and could be drawn separately, and rule 12 in NOTES.md says that one visit mustn't give away the rest.
2. **Should the counts of staff fail when a maximum is too low to deter its site?** This is the first question in NOTES.md, and is still open. For a mill (90, 10) with a maximum of 1 in 2 and a quarry (60, 40), the ticket's count is 2. `staff_to_deter` fails with `:undeterrable`, and the 2 is in its `needed`. So one such agreement stops a caller that doesn't catch the failure, as README.md's examples don't.
3. **Should a badly formed rate still panic?** A maximum of 8 visits in 7 days ends the caller's program as it builds the `Rate`. The ticket asks for that, but such a maximum is easy to type, and could simply mean no maximum.
4. **Is a daily chance what the firms have agreed to?** In 3,650 days, a site with a maximum of 1 in 3 was once visited 7 days running, and one with a minimum of 1 in 5 once went 27 days without a visit. The ticket and README.md both say that it's a daily chance.
5. **Should names that differ only in case still be different sites?** That was settled before there were maximums. A firm that's listed as both "mill" and "Mill", each with a maximum of 1 in 3, is visited on 2 days in 3, with no warning.

### What I tried
All of it went through a separate program that imports the package.
- 29,000 random agencies of up to 40 sites and 25 inspectors, each with a plain staff and with a team. They had ties, zeros, amounts and periods up to the largest `Int`, minimums, maximums and several patterns of bars. A separate checker in exact fractions agreed on the chances, temptations, printed text, floats, evenness of the spread and lawfulness of draws. It agreed on the refusals and counts too, which for teams it worked out for up to six inspectors.
- 20,000 days each of the plans for 60 random agencies, with the real `Random`. Each inspector went to each site as often as published, whatever happened the day before. Among twenty alike sites, no pair stood out.
- Empty names, a NUL, Hangul, reordered accents, a bar in the wrong case, the largest staff, and README.md's three examples.
- Over 300 plans for 30 inspectors and 200 sites, with many patterns of bars. The slowest plan took 5.8 s and the slowest draw 0.4 s, within the ticket's limits.

## 2027-01-09, at bcf4753
This second review looked where the first didn't, at the same code. I found two bugs, both in speed. I found no wrong answer, and no panic on valid input. The first review's bug and questions are still open. The times in the tables are from a built program, run alone.

### Bug 1: ranking a large plan's sites by temptation takes minutes
**Input.** The first review's sites, with no limits, for `i` from 1 to 5,000, and a plain staff of 250. The caller lists the most tempted sites first:

```stet
var outlooks = plan.outlooks()
outlooks.sort_with((a, b) => a.temptation.compare(b.temptation) > 0)
```

**The right answer** is that list in seconds at most. The plan takes under a second, and sorting by `to_float` gives the same order in 0.05 s. `compare` is the package's way to order fractions, and the comment on `to_float` says to use it for a decision. README.md gives times for up to 10,000 sites, and warns that printing is slow, but not that `compare` is.

**What it did.** The order was the same both ways each time.

| Sites | Inspectors | The plan and its outlooks | Sorting by `to_float` | Sorting by `compare` |
|-|-|-|-|-|
| 1,000 | 50 | 0.05 s | 0.003 s | 1.6 s |
| 5,000 | 250 | 0.9 s | 0.05 s | 103 s |
| 10,000 | 500 | 4.4 s | 0.2 s | 220 s |

### Bug 2: a team's plan takes minutes when many sites tie
This has the symptom of the first review's bug, but needs neither large amounts nor a large team. So try it too, after fixing that one.

**Input.** 3,000 sites that are all (1, 1), with no limits, and 30 inspectors with no bars. An agency with one estimate for all its restaurants would have such a list.

**The right answer** is a plan in seconds at most. Every site's chance is 1/100, and each inspector's chance of going there is 1/3,000.

**What it did.**

| Inspectors | Sites | `Plan.new` | `TeamPlan.new` | A team's draw | Memory |
|-|-|-|-|-|-|
| 10 | 3,000 | 0.007 s | 16 s | 2 s | 90 MB |
| 30 | 3,000 | 0.011 s | 86 s | 11 s | 390 MB |
| 100 | 2,000 | 0.007 s | 103 s | 16 s | 720 MB |

With 200 inspectors and 2,000 sites, I stopped it after 280 s.

### For the owner to decide
README.md names both of these gaps, and they could hurt a user.
1. **May two sites never be visited on the same day?** Take three quarries (60, 40), two dairies (10, 90) and a plain staff of two. The chances are 3/5 and 1/10. In 200,000 days the dairies were never both visited, so one that sees the other visited knows that it's safe, though a second inspector is out. A team of two with no bars has the same chances, and visited both on 754 days. This follows from the even spacing that SPEC.md asks for, and rule 12 in NOTES.md only covers teams.
2. **How many sites should a plain plan handle?** With the first review's amounts, a plan and its outlooks took 1.4 GB for 10,000 sites, and 4.7 GB and 16 s for 20,000. At that rate 50,000 would take about 30 GB, which I didn't try. Nothing refuses such a list. 200,000 alike sites took 0.6 s and 80 MB.

### What I tried
All but the release went through a separate program that imports the package.
- 3,000 random teams of 7 to 30 inspectors, with up to 120 sites, many ties, limits and four patterns of bars. A separate exact maximum flow agreed on the number to hire, on when no number deters, and on the sites and number in all 511 refusals. Hiring that number deterred everyone, and one fewer didn't.
- Changes that should leave those teams' plans as they were, and did: shuffling the sites and the team, scaling the amounts up to the largest `Int`, writing the rates in higher terms, adding a shed and an inspector who's barred from everything, barring every pair that the plan doesn't use, and making each site's own chance its minimum or its maximum.
- Rule 12, for 1,500 small teams over 20,000 days each, against a list of every possible day. No visit with a chance of 1/20 or more gave away the day's other sites, unless the chances and the day's number of visits already forced them.
- 400 more agencies of 30 inspectors and 200 sites, all with minimums and maximums, and with nearly equal gains among them. All that weren't refused met the team ticket's times. The slowest, with amounts and periods near the largest `Int`, took 8.5 s alone, which is above the 4.6 s and a third that README.md gives.
- Thousands of draws from one plan in tasks at the same time, which had the right chances and repeated no more than expected. With the real `Random` and staffs of up to the largest `Int`, neither the lower half nor the odd numbers were favored.
- Changing the sites and bars after making a plan, which left the plan alone, and fractions at the ends of an `Int`'s range.
- `stet release` on a clean clone, which passed.
