// Compares two groupings of the same items, names the splits, merges and continuations, and carries
// stable labels from the old groups to the new.
//
//     var tracker = Tracker<Text>.new()
//     _ = tracker.advance(Grouping.of_rows(yesterday))
//     report = tracker.advance(Grouping.of_rows(today))

pub module

import ./src/events
import ./src/flows
import ./src/grouping
import ./src/label
import ./src/options
import ./src/report
import ./src/tracker

// What goes in.
pub type Grouping<Item, Group> = grouping.Grouping<Item, Group>
pub type InTwoGroups<Item, Group> = grouping.InTwoGroups<Item, Group>
pub type Options = options.Options
pub type Allowance = options.Allowance
pub type LinkSize = options.LinkSize
pub type Share = options.Share
pub type InvalidShare = options.InvalidShare

// What comes out.
pub type Report<Item, Group> = report.Report<Item, Group>
pub type Label = label.Label
pub type Event = events.Event
pub type Flow = flows.Flow
pub type FlowKind = flows.FlowKind
pub type Move<Item> = report.Move<Item>
pub type Member<Item> = report.Member<Item>

// What lasts from run to run.
pub type Tracker<Item> = tracker.Tracker<Item>
pub type Lineage = tracker.Lineage
pub type Life = tracker.Life
pub type Status = tracker.Status
pub type Rest = tracker.Rest
pub type Link = tracker.Link
pub type UnknownLabel = tracker.UnknownLabel

pub data Comparison<Item: Owned, Group: Key + Owned> {
  // The labels that yesterday's groups were given, which the report refers to.
  old_labels: Map<Group, Label>,
  report: Report<Item, Group>,
}

// Compares two groupings that have no history. Labels start again from 1 in each call, so use a
// Tracker for labels that have to last.
pub fn compare<Item: Key + Ordered + Owned + Copy, Group: Key + Owned + Copy>(
  yesterday: Grouping<Item, Group>,
  today: Grouping<Item, Group>,
  options: Options = Options {},
) -> Comparison<Item, Group> {
  var history = Tracker<Item>.new()
  old_labels = history.advance(yesterday, options).labels
  Comparison { old_labels, report: history.advance(today, options) }
}
