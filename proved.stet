// Laws that follow from the claims on Tracker.advance. This file is only here for its proofs, and
// the package's users can't import it.
import ./regroup { Grouping, Label, Options, Report, Tracker }
import ./src/terms { is_used, items_between, qualifies, shared_by, size_of }

// A label that was given out and is no longer in use never comes back, whatever runs follow.
pub fn advance_many(
  edit tracker: Tracker<Text>,
  runs: [(Grouping<Text, Int>, Options)],
  label: Label,
) {
  spec is_retired =
    Int(label) <= (old tracker).lineage.label_count() and not is_used((old tracker).labels, label)
  claim if is_retired { not is_used(tracker.labels, label) }

  for (today, options) in runs { _ = tracker.advance(today, options) }
}

// Whether both have the same items, and any two items are together in both or in neither.
spec fn same_groups(before: Map<Text, Label>, today: Map<Text, Int>) -> Bool {
  (every item: Text { before.has(item) == today.has(item) }) and every a, group in today {
    every b, other in today { (group == other) == (before.get(a) == before.get(b)) }
  }
}

// If the groups were only renumbered, every item keeps its label and the report is unchanged.
pub fn advance_renumbered(
  edit tracker: Tracker<Text>,
  today: Grouping<Text, Int>,
  options: Options,
) -> Report<Text, Int> {
  spec before = old tracker.labels
  proved require same_groups(tracker.labels, today.group_of)
  claim every item: Text { tracker.labels.get(item) == before.get(item) }
  claim result.is_unchanged() and result.moved.is_empty() and result.carried.is_empty()

  spec used = tracker.lineage.label_count()
  report = tracker.advance(today, options)
  prove every item, group in today.group_of { report.labels.get(group) == before.get(item) } by {
    keeps_label(before, today.group_of, report.labels, used, options, item)
  }

  prove every flow in report.flows { flow.from == flow.to } by {
    only_stays(before, tracker.labels, flow.from, flow.to)
  }

  report
}

proof fn only_stays(before: Map<Text, Label>, after: Map<Text, Label>, from: Label?, to: Label?) {
  require every item: Text { after.get(item) == before.get(item) }
  claim if items_between(before, after, from, to) >= 1 { from == to }
}

// An item's group qualifies for its label, and neither of them qualifies for anything else.
proof fn keeps_label(
  before: Map<Text, Label>,
  today: Map<Text, Int>,
  labels: Map<Int, Label>,
  used: Int,
  options: Options,
  item: Text,
) {
  require same_groups(before, today), today.has(item), labels.has(today[item])
  require Int(before[item]) <= used
  require every group, label in labels {
    Int(label) > used or qualifies(before, today, label, group, options)
  }

  require if qualifies(before, today, before[item], today[item], options) {
    Int(labels[today[item]]) <= used or is_used(labels, before[item])
  }

  claim labels[today[item]] == before[item]

  qualifies_for_own(before, today, options, item)
}

proof fn qualifies_for_own(
  before: Map<Text, Label>,
  today: Map<Text, Int>,
  options: Options,
  item: Text,
) {
  require same_groups(before, today), today.has(item)
  claim qualifies(before, today, before[item], today[item], options)

  (label, group) = (before[item], today[item])
  old_members = before.entry_list().filter(entry => entry.value == label)
  new_members = today.entry_list().filter(entry => entry.value == group)

  // All of the group had the label, and the label had no more members than that, so both shares
  // are 1.
  prove shared_by(before, today, label, group) == size_of(today, group)
  prove every entry in old_members { today.get(entry.key) == group }
  pigeonhole(old_members, entry => entry.key, new_members.map(entry => entry.key))
}
