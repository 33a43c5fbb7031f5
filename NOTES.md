# Notes

## Rules that must always hold
1. On any day, no site is assigned twice, no inspector has two visits, and every visit goes to someone on the staff. So visits never outnumber the inspectors.
2. Every published chance is exact, whatever happened yesterday. That goes for a site's daily chance, and for a team's inspector's chance of going there. At a site, the inspectors' chances add up to the site's own.
3. Every site's daily chance is at least its minimum and at most its maximum. If the staff can't give the minimums, there's no plan.
4. No other use of the same staff, within the limits and any bars, leaves a smaller largest temptation. The second largest is then as small as it can be, and so on. So adding an inspector or lifting a bar never raises the largest.
5. The staff that's said to deter everyone gets a plan that does, and one fewer doesn't. The same goes for the extra inspectors, barred from nothing, that a team is told to hire. If a maximum leaves a site tempted whatever the staff, no staff is said to deter everyone.
6. In a plan for a plain number of inspectors, once a day's sites are drawn, every way of giving them to different inspectors is equally likely, whatever happened yesterday. So every inspector is as likely as any other to be sent to a given site, or to be idle.
7. Nobody on a team is sent to a site that they're barred from. A bar that names no listed site is refused, and never ignored.
8. Without changing any site's chance, the largest of a team's chances of going somewhere is as small as the bars allow, then the second largest, and so on.
9. A team's day is drawn afresh, in a new random order, and isn't picked from a short list that's made in advance. But the chances may allow only a few kinds of day, so within one district, as with a plain staff, some sites may never be visited on the same day.
10. What one district does on a day says nothing about what another does, either in which sites are visited or in who goes. Its number of visits is the sum of its chances, rounded up or down. Two of a team's inspectors are in the same district if both have a chance above 0 of going to some site, or if a chain of such colleagues links them.

## Other rules
- The staff is used up even once everyone is deterred, so temptations can go below zero. But a site with no gain and no penalty gets only its minimum, even if that leaves inspectors idle.
- When a name is listed twice, the refusal gives the first entry that repeats an earlier one, as that entry spells it. An inspector may have the same name as a site.
- A draw can't be seeded or repeated, and each call is a new one. The caller keeps the day's visits, since drawing again until the result suits would change the chances.
