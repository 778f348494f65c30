# regroup

Customer segments and duplicate clusters come back from each night's job with arbitrary new numbers.
This Stet package compares tonight's groups with last night's. It gives each group a lasting label,
names the splits, merges and continuations, lists the items that really moved, and keeps a lineage
that you can follow over many runs.

## A first program

This program follows five customers over three nights, and their segments get new numbers every night.

```stet
import local/regroup { Grouping, Tracker }

// Each row is a customer and the number of their segment.
const nights: List<List<(Text, Int)>> = [
  [("ann", 7), ("bo", 7), ("cy", 7), ("di", 3), ("eve", 3)],
  [("ann", 5), ("bo", 5), ("cy", 8), ("di", 8), ("eve", 8)],
  [("ann", 4), ("bo", 4), ("cy", 9), ("di", 6), ("eve", 6)],
]

fn main() {
  var tracker = Tracker<Text>.new()
  for rows in nights {
    report = tracker.advance(Grouping.of_rows(rows))
    Console.print("ann's segment has label {tracker.labels["ann"]}: {report.events}")
    for move in report.moved {
      Console.print("  {move.item} moved from {move.from} to {move.to}")
    }
  }
}
```

It prints this:

```
ann's segment has label 1: [1 appeared, 2 appeared]
ann's segment has label 1: [1 continued, 2 continued]
  cy moved from 1 to 2
ann's segment has label 1: [1 continued, 2 split into 2, 3]
```

The segment that ann is in was numbered 7, 5 and 4, and kept label 1 throughout. On the second night cy
left it for another segment, which is a move. On the third, cy went off alone, which is a split.

To try it, run these commands in an empty folder, with the path to this package in place of
`PATH/TO/regroup`. Then save the program as src/main.stet, and run `stet run`.

```sh
stet new . tool empty
stet add PATH/TO/regroup local/regroup
```

demo/main.stet is a longer example, which also saves its tracker and follows the lineage.

## The nightly job

nightly/main.stet is a job for you to copy. It reads each night's groups from a CSV file, and keeps their
history from one night to the next. These commands build it in an empty folder:

```sh
stet new . tool empty
stet add PATH/TO/regroup local/regroup
sed 's|^import regroup|import local/regroup|' PATH/TO/regroup/nightly/main.stet > src/main.stet
stet needs src/main.stet --fix
stet accept
stet release
```

Tell the job which run it's doing, counting from 1, and give it that night's rows:

```sh
cat > monday.csv <<END
item,group
ann,7
bo,7
cy,7
di,3
eve,3
END
out/main 1 monday.csv
```

It prints each group's label, in the order of the labels, and then the events:

```
group 7 has label 1
group 3 has label 2
1 appeared
2 appeared
```

On the next night the groups have new numbers, cy has changed sides, and fay and gus are new:

```sh
cat > tuesday.csv <<END
item,group
ann,5
bo,5
cy,8
di,8
eve,8
fay,7
gus,7
END
out/main 2 tuesday.csv
```

The two old groups keep their labels, and the moves come after the events:

```
group 5 has label 1
group 8 has label 2
group 7 has label 3
1 continued
2 continued
3 appeared
cy moved from 1 to 2
```

The file needs a header that names the columns `item` and `group`, in either order, and any other
columns are ignored. Items are texts and groups are numbers. The job keeps its history in
segments.json, in the folder where it runs, and a missing file has had no runs. Set your options at the
top of its source.

### When something goes wrong

If the job fails, or its output is lost, run it again. Do that before the next run, since only the last
run's moves are kept. A retry is safe, because the job does just one of these things:
- Given the next run and some items, it saves that run, and only then prints it.
- Given the last saved run again, with the same groups under any numbers, it repeats that run's labels,
  events and moves, using the numbers just given, and changes nothing.
- It refuses anything else. It says why, prints no label and leaves segments.json alone. It exits with 2
  if it can't read its arguments, as when the run is `two`, and otherwise with 1, as when the CSV file
  is missing or has a bad row.

Jobs that start together on one machine take turns at segments.json.

**If segments.json is lost or older, that goes unnoticed when the run's number matches it,** and a
published label may then go to another group. So take the number from your schedule, and never from the
file. Nor can the job tell that a night has only some of its rows.

This job used to save only a tracker. Such a file works for its next run, but can't repeat its last.
From then on the tracker is in the file's `tracker` field.

If you write a job of your own, keep the rules above, since the package doesn't. It counts every call as
a run, and accepts an empty one, which with no allowance retires every label for good.

## Choosing the options

From here on, a letter is an item, a word is a group, and "/" parts the runs.

**If your groups flicker,** as when two merge for a night and part again, pass
`Options { allowance: 2 }`. A label may then miss up to two runs in a row, and still return to its group.
With the default shares, if whole groups merge or go missing for one run, and the next is as before, each
has its own label back.

That may not hold if they part differently, since a larger overlap still wins. In
`abcd efg / abcdefg / abc defg`, `defg` ends with the label that `abcd` had, `abc` gets a new one, and
the label of `efg` goes on resting.

**If a few strays make splits and merges,** as when a segment of newcomers takes one customer from each
of two others, pass `Options { least_link_size: 10 }`. Fewer than ten items that switch sides together
have then usually just moved. But a plain split or merge is still reported, however small it is, and
so is one old customer in a segment of newcomers. "Links", below, has the whole rule.

Newcomers can also hide a real change of sides, whatever the least link size. When it's 10, the report
for `ab cd / ac bd` says that b and c moved. But in `ab cd / acxyz bdpqr` the newcomers cost both groups
their labels, so the report has two splits and two merges, and says that nobody moved.

## The calls

Items can be any keys that have an order, such as texts or numbers, and group names can be any keys.

| Call | What it does |
|-|-|
| `Grouping.of_rows(rows)`, `of_lists(groups)`, `of_map(map)`, or `new()` and `add(item, group)` | Makes a run's input. It fails with `InTwoGroups` if an item is in two groups. |
| `Tracker<Item>.new()` | Makes a tracker that has had no runs. It can be saved as JSON or as bytes. |
| `tracker.advance(today, options)` | Compares `today` with the last run, records it, and returns a Report. |
| `regroup.compare(yesterday, today, options)` | Compares two groupings with no history. It returns `old_labels` and a `report`. |
| `tracker.labels` | Holds each item's label as of the last run. `Int(label)` is a label's number. |
| `tracker.lineage.status(label)` | Says whether the label is `in_use`, `resting` or `retired`. It returns none for one that was never given out. |
| `tracker.lineage.is_current(label)` | Says whether a group had the label in the last run. |
| `tracker.lineage.life(label)` | Returns the label's Life, or none if it was never given out. A Life has the label's first run, its `rests`, the run that retired it, and its links to parents and children. A rest has the run that the label went `missing_in`, and the one that it `returned_in`, if any. |
| `life.includes(run)` | Says whether a group had the label in that run, so it's false during a rest. |
| `tracker.lineage.ancestors(label)`, `descendants(label, as_of_run)` | Returns the labels that it comes from or went into, through any number of runs. |
| `tracker.lineage.successors(label, as_of_run)` | Returns the labels in use that an old group ended up in. |

You can leave out `options` and `as_of_run`. Only the runs after `as_of_run` are followed, so pass one
in which the group still had its label. A label is followed through its rests.

| In a Report | What it holds |
|-|-|
| `labels` | The label for each of today's groups |
| `events` | `continued`, `split`, `merged`, `replaced`, `appeared` and `dissolved`, with their labels |
| `flows` | How many items went from each label to each label, or joined or left |
| `moved` | The items that switched sides |
| `carried` | The items whose label only changed because their group split, merged or was replaced |
| `joined`, `left` | The items that are in just one of the two runs |
| `began_resting`, `returned`, `retired` | The labels whose status changed, in order. One that's retired at once is only in `retired` |
| `is_unchanged()` | Whether the groups are the same, apart from their names, even if a rest ran out |

## How it decides

**Labels.** A new group qualifies for an old label if the members that they share are at least half
of the old group (`old_share`), and at least half of the new one (`new_share`). To let a group keep its
label however much it grows, pass `Options { new_share: Share(0, 1) }`. A group that inherits no label
may take a resting one, and otherwise gets one that has never been used.

Where groups or labels compete, the largest overlap goes first. A tie goes to a group that no resting
label could return to in this run, and then to the group whose most recent such label went missing
earliest. A resting label counts here even if another group then wins it. After that the tie goes to the
pair with the fewest other members, then to the older label, and then to the group whose least item is
smaller.

**Rests.** A label that no group inherits rests, and remembers the members that it last had. It's
retired, and they're forgotten, in the first run by which it has missed more runs than the
`allowance`, counting that one. The default is 0, which retires it at once. A negative allowance panics,
so check one from outside with `Allowance.of(n)`.

After the last run's labels have been passed on, the groups that are left compete in the same way for
the resting labels that have so far missed no more runs than the allowance. But between labels that tie
on overlap and on other members, the most recently missing wins, and only then the older. All of a
label's remembered members count toward its shares, but they're in no flow. Each run goes by its own
allowance and shares.

**Links.** A link says that items went from an old group to a new one as a group, and not as strays.
Here a label has *ended* if it lost its group in this run, whether it rests or is retired, and one that
returns counts as *new*. Items that joined or left aren't counted as members. An old group and a new one
that share an item are linked if any of these is true:
- The label passed from one to the other.
- The old label ended and the other is new, and the groups have both of the shares that a label needs.
- The old label ended, and the new group took at least half (`link_share`) of the old one's members. Or
  the new group's label is new, and at least that share of its members came from the old group. Either
  way, the two also have to share at least `least_link_size` items, unless those items are all the
  members of either group.

So the first two kinds hold at any size, and one old customer in a group of newcomers is still a split.
That way nobody is said to have moved who didn't switch sides (see rule 6 in NOTES.md). The least link
size is 1 by default, which takes no link away. Each run goes by its own, and earlier links stay as they
were recorded. A number below 1 panics, so check one from outside with `LinkSize.of(n)`.

**Events.** An old group with several links *split*, and a new one with several *merged*. With no
links, an old group *dissolved* and a new one *appeared*. If two groups are linked only to each other,
the group *continued* when the label passed, and otherwise was *replaced*. An item whose label changed
was *carried* if it went along a link, and otherwise it *moved*.

**Saved trackers.** A file is refused unless all of these are true:
- Its labels count up from 1, none is missing, and none has a later first run than a higher one.
- Just the labels in use have members, and no item is a member twice.
- It has at most 2^48 runs. Each label began in one of them, and was retired, if at all, in a later
  one.
- A label's first rest begins after its first run, and each other one after it returned from the one
  before. A return is later than its rest's beginning. Both are in the file's runs, and before any
  retirement. A label is resting if it isn't retired, and its last rest has no return.
- Just the resting labels have remembered members. No item is remembered twice by one label, or by two
  that went missing in the same run.
- Each link has some items, and goes from a label that was in use in the run before to one that was in
  use in its own run. The first ends in that run, or the second begins or returns in it. The links are
  in the order of their runs, and none is given twice.
- The last run's links carry no more items to a label than it has members. A resting label remembers
  at least as many as were carried to it in its last run in use, and as were carried from it in the
  next.

Other damage isn't noticed, such as a lost member or link, or a wrong size on an earlier run's link.
Nor are one label's rests compared with another's retirement, since the allowances aren't saved.

Every earlier version's files still load, and in those from before there were rests, the retired labels
are still retired. When you upgrade, `stet check` may take a few minutes, and then ask you to vouch for
that, with a `stet accept` command that has `Tracker:same`. The nightly job's also has `Saved:same`.

## What's proved

The proofs are for text items and numbered groups, and for all options. They say what a call returns,
but not that a run never panics: its other indexes and sums are checked as it goes.

The names in parentheses say where to find each proof. `advance` means the claims on `Tracker.advance`,
in src/tracker.stet. A name with no file is a law in proved.stet, which has the same order as this list.

**Labels**
- If the groups were only renumbered, every item keeps its label, the report says that it's
  unchanged, no item is listed, and the only events are continuations (`advance_renumbered`). No other
  run is called unchanged (`advance_unchanged`).
- Every group gets a label, and no two get the same one (`advance`).
- A label of the last run only passes to a group that has both required shares. A group that has them
  only gets a new or a resting label if another group took that one (`advance`).
- A new label is higher than every label that was given out in an earlier run (`advance`).

**Rests and retirement**
- A label is in use exactly when some item has it (`current_means_used`). Any other is resting if it
  remembers some members, and retired if it doesn't (`retired_means_gone`).
- A resting label remembers just the members that it last had, and only returns to a group that has
  both shares with them. A group that it may return to only gets a new label if another group took that
  one (`advance`).
- A label never returns after it has missed more runs in a row than that run's allowance
  (`advance_too_late`).
- In a run whose allowance is 0, no label returns or is left resting (`advance_impatiently`).
- A retired label never comes back, whatever allowances follow (`advance_many`), even if the tracker is
  saved and loaded between runs (`advance_nightly`). Load the latest save, though: going back to an
  older one can bring it back.

**Reports and the lineage**
- Every item of either run belongs to exactly one flow, and each flow's size is right (`advance`).
- The links and the events are exactly those that "How it decides" calls for, and no event is
  repeated (`advance`).
- `moved`, `carried`, `joined` and `left` each have just the items that belong there, once each, in
  order and with their true labels (`advance`).
- An item is only listed as moved if it parted from an old companion and found a new one, both of
  which are in both runs. So nobody moves because a group just splits, or whole groups merge,
  whoever joins or leaves (`advance_moving`).
- An item that goes between two groups that both keep their labels is always listed as moved
  (`advance_moving`).
- Strays are listed as moved, and the lineage gains no link between their two groups, if all of these
  are true (`advance_straying`). Otherwise even one item may make a link (see "Links").
  - Fewer items than the least link size went from the one group to the other.
  - The old group and the new one each have some other member that's in both runs. So newcomers, and
    items that left, don't count.
  - At least one of the two groups keeps its label.
- The least link size never adds a link, and only takes away links of fewer items than that
  (`only_small_links_go`). This relies on its changing no label, which is only tested.
- `began_resting`, `returned` and `retired` each have just the labels that belong there, once each and
  in order (`advance`).
- A run adds its new labels to the lineage, with a link for each carried flow, and just the rests,
  returns and retirements that "Rests" calls for. Nothing is lost, and no first run changes (`advance`).
- A label's parents and children are just the links to it and from it (`Lineage`, in src/lineage.stet).

**Input and saving**
- A grouping has just the lists or rows that it was given, and is refused only if an item is in two
  groups (`grouping_of_lists` and `grouping_of_rows`).
- A tracker is saved by turning it into a plain record, which is then written as JSON or bytes. That
  record always turns back into a tracker (up to 2^48 runs), with the same labels, first runs, rests,
  remembered members, retirements and links (`reloaded`).
- A record from any file is accepted if it keeps the rules under "Saved trackers", and refused if it
  doesn't. Turning a tracker into a record, or a record into a tracker, never panics (`stand_in` and
  `from_stand_in`, in src/saving.stet).

**The nightly job**
- It only starts to print its report after its update of segments.json has succeeded (`main`, in
  nightly/main.stet).

**Only tested,** mostly against a plain model:
- Which group wins a contested label, which new label a group gets, and the default options.
- That every group has its own label back after whole groups merge or go missing for one run.
- That the least link size never changes which label a group gets, and so no flow's size.
- That the order of the rows and the groups' names make no difference.
- That a run has the same moves and events with its returns as it would with new labels in their place,
  unless resting labels settle a tie for a label of the last run.
- That an item that moved would also have moved if nobody had joined or left. That has one
  exception: those items can hand a label to another group (see rule 6 in NOTES.md).
- The order of the flows, the events, and a label's links.
- `ancestors`, `descendants`, `successors` and `compare`.
- That saving and loading as JSON or bytes go through that record, and that older files load. What's
  proved above about saved trackers relies on this.
- What the nightly job saves, prints and refuses, and that a night counts once and keeps its moves,
  through retries, jobs that start together, kills, power cuts and a failing disk. test/nightly.sh
  also runs a copy of it in a new project.
- Other types of items and groups. A program that imports the package needn't prove any of its claims.
- That the two examples above run as shown (test/readme.sh).

## Size

Everything is held in memory. A run of a million text items took 1 to 5 seconds and under 550 MB,
with the most for many small groups that all changed, and ten million took 11 to 51 seconds and
under 5 GB (bench/main.stet). The lineage keeps every label, rest and link, so it grows with the amount
of change. Each resting label also keeps its members, and a run looks each of those up once. A run in
which 200,000 labels return to a million items takes about as long as any other (test/million.stet).
The nightly job took up to 42 seconds and 6.5 GB for ten million items that were all reshuffled.
