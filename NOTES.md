# Notes

## Open questions about the spec
- **Does a site that's caught keep its gain?** The spec doesn't say. Here it doesn't, so temptation is `(1 - chance) * gain - chance * penalty`, and some number of inspectors always deters everyone, as the spec implies. Where a site does keep its gain, passing its penalty unchanged would make it look less tempted than it is. README.md says what to pass. But if its gain is above its penalty there's nothing to pass, and planning for such a site would take a change to the package.
- **Should inspectors stay home once everyone is deterred?** The spec says "until the staff is used up", so they don't. Coverage goes on rising, and temptations go below zero. The one exception is a site with no gain and no penalty. It only gets its minimum, even if that leaves inspectors idle, since a visit there changes nothing. Should they go there anyway?
- **Are "Mill", "mill" and "mill " one site?** The spec doesn't say how sites are told apart. Here they're three, so a site that's listed under two of those names can be visited twice in a day. Comparing by `unicode.name_key` would refuse such a list, but also one whose ids really do differ only in case.
- **Should each inspector be equally likely to visit a given site?** The spec only sets each site's chance. Inspectors are numbered along the line of chances, so a site with a large chance sees those in the middle more often. With 79 alike sites and one that's visited daily, five inspectors get about 13, 25, 25, 25 and 13% of its visits, and three get 25, 50 and 25%. That matters if a site could bribe one. Shuffling the inspectors each day would even it out, and change no site's chance.

## Rules that must always hold
1. No site is assigned twice in a day.
2. A day's visits never outnumber the inspectors, and no inspector has two.
3. Each site's daily chance is exactly the published fraction, whatever happened yesterday.
4. Every site gets at least its minimum coverage. If the staff can't give that, there's no plan.
5. No other use of the same staff leaves a smaller largest temptation.
6. Adding an inspector never raises the largest remaining temptation.
7. The staff that's said to deter everyone gets a plan that does, and one fewer doesn't.

## Other rules
- When there are fewer visits than inspectors, the idle ones are those with the highest numbers.
- A draw can't be seeded or repeated, and each call is a new one. The caller keeps the day's visits, since drawing again until the result suits would change the chances.
