# Notes

## Open questions about the spec
- **May items that join or leave decide which group keeps a label?** They do, since they count toward
  a group's size, and that's the one way in which rule 6 can still be broken. (A letter is an item,
  and a word is a group.) From `abcd efghi` to `ab cdef ghi`, `cdef` is a new group and nobody moves.
  If x, y and z also join `ab`, then `cdef` keeps the first label, so e and f went between two groups
  that carry on, and have moved. They did change sides, but it's only called a move because of x, y
  and z. At the default shares this takes a tie, where a group splits or merges in exact halves. At
  lower shares it doesn't. Ending it means giving up one of these:
  - Rule 3, by leaving such items out of a label's shares.
  - That a label passes whenever a free group has the shares. The first label would retire here.
  - That items between two groups that carry on have always moved.
- **May items that join or leave hide a move?** They can, by costing a group its label. From
  `abcd efghij` to `ab cdefghij`, c and d have moved. If x, y and z also join `ab`, its label retires,
  so c and d are carried, and the lineage records a split and a merge. Rule 6 doesn't forbid that.
- **Should following a label fail if it had retired by `as_of_run`?** It finds nothing, as it does for
  a group that dissolved. So if 2 merged into 1 in run 5, its successors as of run 4 are 1, but as of
  run 5 it has none.
- **Should a saved tracker have a checksum?** It has none. A file that's cut short is refused, but one
  in which an item's name was damaged loads, and the next run says that the item left and joined.
- **Whose members?** "Must share the required fraction of its members" could mean the old group's or
  the new group's, and no fraction is given. Both are required, at least half of each by default,
  and a caller can set either one.
- **Are the items really the same each night?** Customers come and go, so an item may be in just one
  of the two groupings. It's reported as having joined or left. It counts toward its group's size
  when a label is passed, but not when groups are linked.
- **What if one group simply becomes another, but shares too little to keep the label?** None of the
  spec's five outcomes fits, since "dissolved" and "appeared" would break the lineage and report its
  items as moved. It's a sixth event, `replaced`.
- **Is one item leaving a large group to be alone a split?** It is here, as duplicate clusters need,
  and a lone item that joins a group is a merge. Such an item is listed as carried, and not as moved.
  By rule 6, that's so even if any number of newcomers join it, or its old companions all left.

## Rules that must always hold
1. If my groups only got new numbers, I'm told that nothing changed, and every label stays put.
2. No two groups have the same label, so an old label passes to at most one new group.
3. A label only passes to a group that shares the required fraction of members with the old one.
4. Once a label is retired, I never see it on a group again, even after a save and a load.
5. The flows count every item exactly once.
6. An item is only reported as moved if it changed sides, and not because its group split or merged,
   or because other items joined or left.
7. My results don't depend on how the groups are numbered, or on the order of my rows.

## Other rules
- Labels and runs count from 1. A run's new labels are given out in the order of the groups' least
  items.
- On the first run every group appears, and every item joins.
- A group that dissolves and later comes back gets a new label, with no link to the old one.
- A group that keeps its label through a split or a merge is in that event, and isn't also reported
  as having continued.
- Items that go between two groups that both keep their labels have moved, however many they are.
- A repeated row is ignored, and a list with no members isn't a group.
- A share is from 0 to 1. Even at 0, the groups need one member in common.
- Lists of items are sorted by item, and flows by their old and then their new label. Events come in
  the order of the old labels, followed by merges and appearances in the order of the new ones.
- The lineage follows groups and not items, and only forward or only backward in time. If A merges
  into B after C split off B, then C doesn't come from A.
- Following a label that was never given out fails with `UnknownLabel`.
