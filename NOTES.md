# Notes

## Open questions
- **What if ash was measured beyond the mapped edge?** The spec wants the measurement at a site, and
  zero beyond the edge. If a cell's center is exactly on such a site, no value keeps both rules, so
  the run is refused with the site's line number. Otherwise the run goes ahead, the site still
  informs the cells inside the edge, and the run says how many such sites there are.
- **Who is a group?** The spec names no people or roles, so a group is one account, which may be
  logged in many times. Anyone who can reach the service may create one.
- **Do groups compare fits with each other?** It's taken to mean that a group compares its own.
  Nothing is shared between groups.

## Rules that must always hold
1. Each cell's kriging weights add up to one, to within 1e-9.
2. No predicted thickness is negative, and every cell beyond the deposit's edge is zero.
3. At a surveyed site, the prediction is the measurement.
4. A fitted model's nugget, sill and range are never negative.
5. Every row of my survey becomes exactly one site, or I'm told its line number and why it didn't.
6. Another group's dense surveys don't keep my run waiting, and a restart doesn't lose it.
7. Only my group can see or change its surveys and results, and results never outlive their file.
