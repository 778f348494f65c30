# Notes

## Open questions about the spec
None.

## Rules that must always hold
1. If my groups only got new numbers, I'm told that nothing changed, and every label stays put.
2. No two groups have the same label, so an old label passes to at most one new group.
3. A label only passes to a group that shares the required fraction of members with the old one.
4. Once a label is retired, I never see it on a group again, whatever allowance I pass later, even
   after a save and a load.
5. The flows count every item exactly once.
6. An item is only reported as moved if it changed sides, and not because its group split or merged,
   or because other items joined or left. Those items may decide which group keeps a label, though,
   and so whether a real change of sides is moved or carried. This outranks the least link size.
7. My results don't depend on how the groups are numbered, or on the order of my rows.
8. A label only returns within the allowance, to one group, which has the required shares of its last
   members.
9. A return only changes which label a group gets in place of a new one. It never makes or hides a
   move, split or merge in that run. The one exception is the tie for a label of the last run, below,
   which resting labels help to settle. Links then follow from the labels as usual.
10. If my allowance is always 0, no label rests, and every answer is as it was before there were rests.
11. The least link size never changes which label a group gets, or how many items a flow has.
12. If my least link size is always 1, every answer is as it was before there was one, apart from what
    follows from the two ties below.
13. With the default shares and an allowance of at least 1, if whole groups merge or go missing for one
    run, and the next run is as before, every group has its own label back.
14. The nightly job never publishes a label that it hasn't saved, or gives one out twice, unless my file
    is lost or older and the run's number matches it.
15. However often the job is retried, or started twice, a night counts once, and its moves aren't lost.
    It can repeat them until the next run is saved.

## Other rules
A letter is an item, and a word is a group.

- The required share is of both groups' members, at least half of each by default.
- Items may join and leave. They count toward a group's size when a label is passed, but not when
  groups are linked. So from `abcd efghi` to `ab cdef ghi` nobody moves, but if x, y and z also join
  `ab`, then `cdef` keeps the first label, and e and f have moved. From `abcd efghij` to `ab cdefghij`,
  c and d have moved, but to `abxyz cdefghij` they're carried by a split and a merge.
- A group that simply becomes another, but shares too little to keep its label, is `replaced`.
- One item that leaves its group to be alone is a split, and a lone item that joins a group is a merge.
  It's carried and not moved, even if newcomers join it, or its old companions all left, and whatever
  the least link size.
- The least link size is 1 by default, and never less. Each run goes by its own, and the links of
  earlier runs stay as they were recorded.
- Two groups with different labels aren't linked if they share fewer items than the least link size,
  and those items have moved, except in the two cases below. Exactly that many is enough. Each pair is
  judged by itself, and the option never adds a link.
- For the sake of rule 6, two kinds of link stay however small they are. The least link size here is 3.
  - The shared items are all of the old group, or all of the new one, not counting items that left or
    joined. That's a plain merge or split. So `abcd / abc d` and `abcd / abc dxyz` are still splits,
    and d is carried. One old customer among 1,000 newcomers still makes a split, though two from
    different segments don't.
  - The old label ended and the other is new, but the two groups have the shares that a label needs,
    not counting items that left or joined. In `abc defg / abgxyz cdef`, a and b would have kept their
    label but for x, y and z, so they're still carried. This holds even if a rival would have won that
    label, which takes a tie or a share below a half.
- A label that passes from the last run links its two groups, however small they are.
- The allowance is how many runs in a row a label may miss and still return. It's 0 by default, and
  never negative. Each run goes by its own allowance and shares.
- A label that no group inherits rests, and remembers the members that it last had. It's retired, and
  they're forgotten, in the first run by which it has missed more runs than the allowance, counting
  that one. One that's retired at once never rested, so it has no rest in the lineage.
- The last run's labels are passed on first. A group that's still without one takes a resting label
  that has so far missed no more runs than the allowance, if it has both shares with all the remembered
  members.
- **The tie for a label of the last run.** Of the groups that qualify for it and share equally many
  members with it, one that qualifies for no resting label goes first. The others go by when the most
  recent of their resting labels went missing, earliest first, and then by the fewest other members. A
  resting label counts if it's within this run's allowance and the group has this run's shares with it,
  even if it then goes to another group.
- **The tie between resting labels.** The largest overlap wins, and then the fewest other members. If
  those are equal, the most recently missing label wins, and then the older.
- A report lists the labels that began to rest, returned and were retired, each in order. A run with
  the same groups is unchanged, even if a rest runs out.
- In links, events, flows and the lists of items, a label that loses its group counts as ended, and
  one that returns as new. Remembered members are in no flow.
- Labels and runs count from 1. A run's new labels are given out in the order of the groups' least
  items.
- On the first run every group appears, and every item joins.
- A group that dissolves and comes back after its label was retired gets a new label, with no link to
  the old one.
- A group that keeps its label through a split or a merge is in that event, and isn't also reported
  as having continued.
- Items that go between two groups that both keep their labels have moved, however many they are.
- A repeated row is ignored, and a list with no members isn't a group.
- A share is from 0 to 1. Even at 0, the groups need one member in common.
- Lists of items are sorted by item, and flows by their old and then their new label. Events come in
  the order of the old labels, followed by merges and appearances in the order of the new ones.
- The lineage follows groups and not items, and only forward or only backward in time. If A merges
  into B after C split off B, then C doesn't come from A.
- Following a label that was never given out fails with `UnknownLabel`.
- Following a label goes on through its rests, and from its retirement onward it finds nothing. A
  resting label is nobody's successor, and no label is its own ancestor or descendant.
- A label's first run never changes, even when it returns.
- A file that was saved before there were rests loads with its retired labels still retired. One whose
  rests contradict each other, its members or its links is refused, by the rules in README.md.
- A saved file has no checksum. If an item's name is damaged, the file loads, and the next run says
  that the item left and joined.
- The nightly job repeats a run as it was saved, even if its options have changed since. "The same
  groups" means just the same items, with the same ones together.
