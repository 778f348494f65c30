# Reviews

## 2027-01-07, at 0ed0cd9 (the least link size)

**No bug found.** All of this was tried from a program that imports the package:
- 20,000 random histories agreed with a separate model, written from README.md, on labels, events,
  flows, lists of items, rests, ancestors, descendants and successors. Each run had its own shares,
  allowance and least link size, up to the largest Int, and most had a save and a load.
- Odd texts, extreme integers, bytes, tuples and records as items, and none as a group's name, kept
  their labels through a rest, JSON and bytes.
- A million items in grids, ties, or shattering and merging took at most 3.2 s a run. A million runs,
  and 365 runs that left over a million labels resting, were saved and loaded in seconds.
- Of 540,000 files with a byte changed, 42,600 loaded, and each of those ran and saved again with no
  panic. README.md's job refused a file cut at any byte and left it alone, and saved through a link.
  Upgrading from the two earlier versions kept the saved trackers.

### For the owner to decide
These are gaps that README.md or NOTES.md already names. A letter is an item, a word is a group, and
"/" parts the runs.

1. **One stray can still make a split, a merge or an ancestor, whatever the least link size.** The
   ticket says that groups with different labels aren't linked by fewer items than that. The package
   keeps two kinds of small link for the sake of rule 6 (the question at the top of NOTES.md), and
   they stay in the lineage for good. With three segments of 1,000 and a least link size of 10:

   | The second night | By the ticket | The package says |
   |-|-|-|
   | 1,000 newcomers take one customer from 1 | 4 appeared, and one moved | 1 split into 1 and 4, and nobody moved. 4 comes from 1 |
   | 999 of 1's customers leave, and the last goes to 2 | 1 dissolved, and one moved | 1 and 2 merged into 2, and nobody moved |
   | 998 of 1's leave, and one goes to 3. 1,000 newcomers take the last, and one from 2 | 1 dissolved, 4 appeared, and three moved | 1 was replaced by 4, and two moved. 4 comes from 1 |

   The third is the ticket's own story, with two strays from different segments, once one of those
   segments also empties.
2. **Some of those small links hide a real change of sides.** With a least link size of 10,
   `ab cd / ac bd` says that b and c moved. `ab cd / acxyz bdpqr` says that nobody moved, and records
   two splits and two merges, each link of one item. Rule 6 doesn't need all four links, so this can
   be decided apart from 1.
3. **README.md's nightly job doesn't notice a second job, or a lost file.** Twenty started at once
   each reported a run, with no error, and the file gained only two runs. With no file, it gives out
   labels from 1 again. Either way, one label can be published for two different groups. README.md
   warns of both, but people copy the example.
