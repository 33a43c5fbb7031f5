# Notes

## Open questions about the spec
None.

## Rules that must always hold
1. No site is assigned twice in a day.
2. A day's visits never outnumber the inspectors, no inspector has two, and every visit goes to someone on the staff.
3. Each site's daily chance is exactly the published fraction, whatever happened yesterday.
4. Every site gets at least its minimum coverage. If the staff can't give that, there's no plan.
5. No other use of the same staff leaves a smaller largest temptation.
6. Adding an inspector never raises the largest remaining temptation.
7. The staff that's said to deter everyone gets a plan that does, and one fewer doesn't.
8. Every inspector is exactly as likely as any other to be sent to a given site, whatever happened yesterday. Once a day's sites are drawn, every way of giving them to different inspectors is equally likely, and that decides who is idle too.

## Other rules
- The staff is used up even once everyone is deterred, so temptations can go below zero. But a site with no gain and no penalty gets only its minimum, even if that leaves inspectors idle.
- A draw for a few sites is quick and small with any staff, up to the largest that an `Int` holds.
- A day's visits come in rising order of inspector. An idle inspector has no entry, so the numbers may have gaps.
- A draw can't be seeded or repeated, and each call is a new one. The caller keeps the day's visits, since drawing again until the result suits would change the chances.
