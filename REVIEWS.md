# Reviews

## 2027-01-07, at 0ed0cd9 (the least link size)

**No bug found.** All of this was tried from a program that imports the package:
- 20,000 random histories agreed with a separate model, written from README.md, on labels, events,
  flows, lists of items, rests, ancestors, descendants and successors. Each run had its own shares,
  allowance and least link size, up to the largest Int, and most had a save and a load.
- Odd texts, extreme integers, bytes, tuples and records as items, and none as a group's name, kept
  their labels through a rest, JSON and bytes.
- A million items in grids, ties, or shattering and merging took at most 3.2 s a run. A million runs,
  and 365 runs that left over a million labels resting, were saved and loaded in seconds.
- Of 540,000 files with a byte changed, 42,600 loaded, and each of those ran and saved again with no
  panic. README.md's job refused a file cut at any byte and left it alone, and saved through a link.
  Upgrading from the two earlier versions kept the saved trackers.

### For the owner to decide
These are gaps that README.md or NOTES.md already names. A letter is an item, a word is a group, and
"/" parts the runs.

1. **One stray can still make a split, a merge or an ancestor, whatever the least link size.** The
   ticket says that groups with different labels aren't linked by fewer items than that. The package
   keeps two kinds of small link for the sake of rule 6 (the question at the top of NOTES.md), and
   they stay in the lineage for good. With three segments of 1,000 and a least link size of 10:

   | The second night | By the ticket | The package says |
   |-|-|-|
   | 1,000 newcomers take one customer from 1 | 4 appeared, and one moved | 1 split into 1 and 4, and nobody moved. 4 comes from 1 |
   | 999 of 1's customers leave, and the last goes to 2 | 1 dissolved, and one moved | 1 and 2 merged into 2, and nobody moved |
   | 998 of 1's leave, and one goes to 3. 1,000 newcomers take the last, and one from 2 | 1 dissolved, 4 appeared, and three moved | 1 was replaced by 4, and two moved. 4 comes from 1 |

   The third is the ticket's own story, with two strays from different segments, once one of those
   segments also empties.
2. **Some of those small links hide a real change of sides.** With a least link size of 10,
   `ab cd / ac bd` says that b and c moved. `ab cd / acxyz bdpqr` says that nobody moved, and records
   two splits and two merges, each link of one item. Rule 6 doesn't need all four links, so this can
   be decided apart from 1.
3. **README.md's nightly job doesn't notice a second job, or a lost file.** Twenty started at once
   each reported a run, with no error, and the file gained only two runs. With no file, it gives out
   labels from 1 again. Either way, one label can be published for two different groups. README.md
   warns of both, but people copy the example.

## 2027-01-07, at 993f846 (where the review above didn't look)

**No bug found.** All of this was tried from programs that import the package:
- On 2,000 random histories, the answers and JSON files were the same as those of the code from before
  rests, and from before the least link size (rules 10 and 12). The JSON and bytes that those versions
  and the first one wrote all loaded unchanged.
- All 769,129 pairs of groupings of up to six items, under 12 sets of options, kept the parts of rules
  6, 7 and 11 that are only tested.
- README.md's job ran four nights of ten million items, reshuffled each night, in about 50 s at most.
  Files of 2.3 GB loaded, as JSON and as bytes. The job refused other JSON, a doubled file and a
  repeated field. A failed save or a bad row left its file alone.
- Times, dates, decimals, i128s, lists and records with defaults worked as items, in a release too. So
  did several trackers inside a caller's own saved record.
- Ids that differ only in their high bits, sorted rows, long common prefixes, shares of 0, and a year
  of nights with an allowance of 1,000 caused no serious slowdown.

### For the owner to decide
Each of these follows the rules as they're written, but could hurt a user. The three above still stand.

4. **Two groups of the same size that merge for a night may both lose their labels, and one takes the
   other's.** With an allowance of 2, in `cd / ab cd / abcd / ab cd`, `cd` has label 1 and `ab` has 2.
   After they part, **`ab` has 1 and `cd` gets 3.** Label 2 is left resting, though it remembers just
   `ab`. So a campaign keyed on 1 reaches none of its old customers. It's the flicker that the
   allowance was added for, and the report only says that 1 split into 1 and 3.

   The rules call for it, since the last run's labels are passed on first, and a tie goes to the least
   item. It takes equal sizes, with the least item in the younger group. That's rare for large
   segments, but common for duplicate clusters, as in `b / a b / ab / a b`. Of 10,000 pairs of equal
   groups that began on random nights, about 4,840 ended this way. With sizes of 3 and 2, none did.
5. **A group that misses one night can come back under an older label.** With an allowance of 7, in
   `abcdef / ab / abcd / abcdef / (no items) / abcdef`, the group has label 2 in run 4, and 1 in run 6.
   Both labels remember just those members, and the older one wins, "however long each has rested".
6. **Running README.md's job again on the same night counts as another run.** If it saves and then
   can't publish, that night's moves are lost. In `abc def / ab cdef`, with the second night's output
   going to a full disk, the retry says that 1 and 2 continued, and never that c moved. The file doesn't
   hold moves. A repeat also uses up the allowance: with 1, in `abcd ef / abcdef / abcd ef`, `ef` gets 3
   and not 2 if the middle night is run twice. README.md doesn't warn of either.
7. **That job saves an empty night, and accepts an older file.** In `ab cd / (no items) / ab cd`, with
   no allowance, it retires 1 and 2 for good and gives out 3 and 4. After `ab / ab cd`, going back to
   the first night's file and running `ab xy` gives `xy` the label that was published for `cd`.
   README.md warns of both, as it does of 3.
