// Compares two groupings of the same items, names the splits, merges and continuations, and carries
// stable labels from the old groups to the new.

pub module

import ./src/grouping
import ./src/label
import ./src/options

pub type Grouping<Item, Group> = grouping.Grouping<Item, Group>

pub type InTwoGroups<Item, Group> = grouping.InTwoGroups<Item, Group>
pub type Label = label.Label
pub type Options = options.Options
pub type Share = options.Share
pub type InvalidShare = options.InvalidShare
