# Reviews

## 2027-01-09, at 92bad20
I found one bug, which is in speed. I found no wrong answer, and no panic on valid input.

### Bug: a large team's plan takes minutes
**Input.** 1,000 sites, and a team with no bars. Site `i`, from 1 to 1,000, has a gain of `(i * i * 7919 + 12345) % 100_000_000` and a penalty of `(i * i * i * 104729 + 54321) % 100_000_000`, so up to a million dollars in cents. "With limits" gives every site a minimum of 1 visit in 365 days and a maximum of 1 in 7.

**The right answer** is a plan in seconds at most. With no bars, the sites' chances are a plain staff's, and each inspector has an equal part of each. `Plan.new` finds those chances in under 0.1 s.

**What it did,** in a built program, run alone. The team's chances matched the plain staff's each time.

| Inspectors | Sites | `Plan.new` | `TeamPlan.new` | A team's draw | Memory |
|-|-|-|-|-|-|
| 100 | 1,000, with limits | 0.07 s | 418 s | 13 s | 1 GB |
| 100 | 1,000 | 0.03 s | 105 s | 6.5 s | 470 MB |
| 50 | 1,000, with limits | 0.08 s | 81 s | 6 s | 520 MB |
| 50 | the first 500, with limits | 0.02 s | 24 s | 1.2 s | 140 MB |

A few bars don't help: with 2% of the pairs barred at random, 50 inspectors and 1,000 sites with other limits hadn't finished after 100 s.

The team's ticket only set a time for 30 inspectors and 200 sites, and that's met. But a larger agency is real input. README.md gives times for up to 10,000 sites with a plain staff, and doesn't warn that a team is so much slower. Its "at most 0.3 s" for 30 and 200 is low too: with no bars, and every gain from $900,000 to $1,000,000 in cents, a plan took 1.4 s.

### For the owner to decide
These look deliberate, but could hurt a user.
1. **Should one inspector's day give away another's?** Take a bakery (30, 70) and a dairy (10, 90), each with a maximum of 1 in 2. Ann is barred from the dairy, and Bob from the bakery. On each of 60,000 days exactly one of them went out, so a site that sees the other visited knows that it's safe. The chances are right, and a plain staff of two does the same, since a day's number of visits is always the sum of the chances, rounded up or down. But Ann and Bob share no site and could be drawn separately, and rule 12 in NOTES.md says that one visit mustn't give away the rest.
2. **Should the counts of staff fail when a maximum is too low to deter its site?** This is the first question in NOTES.md, and is still open. For a mill (90, 10) with a maximum of 1 in 2 and a quarry (60, 40), the ticket's count is 2. `staff_to_deter` fails with `:undeterrable`, and the 2 is in its `needed`. So one such agreement stops a caller that doesn't catch the failure, as README.md's examples don't.
3. **Should a badly formed rate still panic?** A maximum of 8 visits in 7 days ends the caller's program as it builds the `Rate`. The ticket asks for that, but such a maximum is easy to type, and could simply mean no maximum.
4. **Is a daily chance what the firms have agreed to?** In 3,650 days, a site with a maximum of 1 in 3 was once visited 7 days running, and one with a minimum of 1 in 5 once went 27 days without a visit. The ticket and README.md both say that it's a daily chance.
5. **Should names that differ only in case still be different sites?** That was settled before there were maximums. A firm that's listed as both "mill" and "Mill", each with a maximum of 1 in 3, is visited on 2 days in 3, with no warning.

### What I tried
All of it went through a separate program that imports the package.
- 29,000 random agencies of up to 40 sites and 25 inspectors, each with a plain staff and with a team. They had ties, zeros, amounts and periods up to the largest `Int`, minimums, maximums and several patterns of bars. A separate checker in exact fractions agreed on the chances, temptations, printed text, floats, evenness of the spread and lawfulness of draws. It agreed on the refusals and counts too, which for teams it worked out for up to six inspectors.
- 20,000 days each of the plans for 60 random agencies, with the real `Random`. Each inspector went to each site as often as published, whatever happened the day before. Among twenty alike sites, no pair stood out.
- Empty names, a NUL, Hangul, reordered accents, a bar in the wrong case, the largest staff, and README.md's three examples.
- Over 300 plans for 30 inspectors and 200 sites, with many patterns of bars. The slowest plan took 5.8 s and the slowest draw 0.4 s, within the ticket's limits.
