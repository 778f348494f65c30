# regroup

Compares two groupings of the same items, names the splits, merges and continuations, and carries
stable labels from the old groups to the new.
