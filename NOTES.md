# Notes

## Open questions about the spec
- **Whose members?** "Must share the required fraction of its members" could mean the old group's or
  the new group's, and no fraction is given. Both are required, at least half of each by default,
  and a caller can set either one.
- **Are the items really the same each night?** Customers come and go, so an item may be in just one
  of the two groupings. It's reported as having joined or left, and counts toward its group's size.

## Rules that must always hold
1. If my groups only got new numbers, I'm told that nothing changed, and every label stays put.
2. No two groups have the same label, so an old label passes to at most one new group.
3. A label only passes to a group that shares the required fraction of members with the old one.
4. Once a label is retired, I never see it on a group again, even after a save and a load.
5. The flows count every item exactly once.
6. An item is only reported as moved if it changed sides, and not because its group split or merged,
   or because other items joined or left.
7. My results don't depend on how the groups are numbered, or on the order of my rows.
