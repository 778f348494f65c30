// Compares two groupings of the same items, names the splits, merges and continuations, and carries
// stable labels from the old groups to the new.

pub module

import ./src/grouping

pub type Grouping<Item, Group> = grouping.Grouping<Item, Group>

pub type InTwoGroups<Item, Group> = grouping.InTwoGroups<Item, Group>
