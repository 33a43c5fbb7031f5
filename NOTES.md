# Notes

## Open questions about the spec
None.

## Rules that must always hold
1. No site is assigned twice in a day.
2. A day's visits never outnumber the inspectors, no inspector has two, and every visit goes to someone on the staff.
3. Each site's daily chance is exactly the published fraction, whatever happened yesterday.
4. Every site gets at least its minimum coverage. If the staff can't give that, there's no plan.
5. No other use of the same staff, within the maximums and any bars, leaves a smaller largest temptation. The second largest is then as small as it can be, and so on.
6. Adding an inspector or lifting a bar never raises the largest remaining temptation.
7. The staff that's said to deter everyone gets a plan that does, and one fewer doesn't. The same goes for the extra inspectors, barred from nothing, that a team is told to hire. If a maximum leaves a site tempted whatever the staff, no staff is said to deter everyone.
8. In a plan for a plain number of inspectors, every inspector is exactly as likely as any other to be sent to a given site, whatever happened yesterday. Once a day's sites are drawn, every way of giving them to different inspectors is equally likely, and that decides who is idle too.
9. Nobody on a team is sent to a site that they're barred from. A bar that names no listed site is refused, and never ignored.
10. A team's inspector goes to each site with exactly the published chance, whatever happened yesterday. At a site, those chances add up to the site's own.
11. Without changing any site's chance, the largest of a team's chances of going somewhere is as small as the bars allow, then the second largest, and so on.
12. A team's day is drawn afresh, in a new random order, and isn't picked from a short list that's made in advance. But the chances may allow only a few kinds of day. Within one district, as with a plain staff, some sites may never be visited on the same day, so a visit to one shows that the other is safe.
13. No site's daily chance is above its maximum.
14. What one district does on a day says nothing about what another does, either in which sites are visited or in who goes. Two of a team's inspectors are in the same district if both have a chance above 0 of going to some site, or if a chain of such colleagues links them.
15. A district's number of visits in a day is the sum of its chances, rounded up or down.

## Other rules
- The staff is used up, as far as the maximums and any bars allow, even once everyone is deterred, so temptations can go below zero. Time that no site can take is left idle. And a site with no gain and no penalty gets only its minimum, even if that leaves inspectors idle.
- A draw for a few sites is quick and small with any staff, up to the largest that an `Int` holds.
- A team's plan takes under ten seconds for 100 inspectors and 1,000 sites, or 30 and 3,000 that tie. So does planning for 5,000 sites with a plain staff, and sorting them exactly by temptation or chance.
- A day's visits come in rising order of inspector. An idle inspector has no entry, so the numbers may have gaps. A team's come in the team's order.
- When a name is listed twice, the refusal gives the first entry that repeats an earlier one, as that entry spells it. An inspector may have the same name as a site.
- A draw can't be seeded or repeated, and each call is a new one. The caller keeps the day's visits, since drawing again until the result suits would change the chances.
