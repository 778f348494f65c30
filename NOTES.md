# Notes

## Open questions about the spec
None.

## Rules that must always hold
README.md, comments and tests cite rules 6 and 9 by number.

1. If my groups only got new numbers, I'm told that nothing changed, and every label stays put.
2. No two groups have the same label, so an old label passes or returns to at most one new group.
3. A label only passes or returns to a group that has the required shares of the members that it last
   had.
4. Once a label is retired, I never see it on a group again, whatever allowance I pass later, even
   after a save and a load.
5. The flows count every item exactly once.
6. An item is only reported as moved if it changed sides, and not because its group split or merged,
   or because other items joined or left. Those items may decide which group keeps a label, though,
   and so whether a real change of sides is moved or carried. This outranks the least link size.
7. My results don't depend on how the groups are numbered, or on the order of my rows.
8. A label only rests and returns within the allowance, so with an allowance of 0 none does.
9. A return only changes which label a group gets in place of a new one. It never makes or hides a
   move, split or merge in that run. The one exception is a tie for a label of the last run, which
   resting labels help to settle ("Labels" in README.md). Links then follow from the labels as usual.
10. The least link size never changes which label a group gets, or how many items a flow has.
11. With the default shares and an allowance of at least 1, if whole groups merge or go missing for one
    run, and the next run is as before, every group has its own label back.
12. The nightly job never publishes a label that it hasn't saved, or gives one out twice, unless my file
    is lost or older and the run's number matches it.
13. However often the job is retried, or started twice, a night counts once, and its moves aren't lost.
    It can repeat them until the next run is saved.

## Other rules
A letter is an item, and a word is a group.

- Items that join or leave count toward a group's size when a label is passed, which is how they decide
  who moved in rule 6. From `abcd efghi` to `ab cdef ghi` nobody moves, but if x, y and z also join
  `ab`, then `cdef` keeps the first label, and e and f have moved. From `abcd efghij` to `ab cdefghij`,
  c and d have moved, but to `abxyz cdefghij` they're carried by a split and a merge.
- A share is from 0 to 1. Even at 0, the groups need one member in common.
- A repeated row is ignored, and a list with no members isn't a group.
- Labels and runs count from 1. A run's new labels are given out in the order of the groups' least
  items.
- On the first run every group appears, and every item joins.
- A label that's retired at once never rested, so it has no rest in the lineage.
- A group that dissolves and comes back after its label was retired has no link to that label.
- Lists of items are sorted by item, and flows by their old and then their new label. Events come in
  the order of the old labels, followed by merges and appearances in the order of the new ones.
- The lineage follows groups and not items, and only forward or only backward in time. If A merges
  into B after C split off B, then C doesn't come from A.
- No label is its own ancestor or descendant. Following one from its retirement onward finds nothing,
  and following one that was never given out fails with `UnknownLabel`.
- A saved file has no checksum. If an item's name is damaged, the file loads, and the next run says
  that the item left and joined.
- The nightly job repeats a run as it was saved, even if its options have changed since. "The same
  groups" means just the same items, with the same ones together.
