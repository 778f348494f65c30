// Laws that follow from the claims on Tracker.advance. This file is only here for its proofs, and
// the package's users can't import it.
import bytes
import json
import ./regroup { Event, Flow, Grouping, Label, Options, Report, Tracker }
import ./src/lineage_terms { is_resting, missed_by, same_spans }
import ./src/terms {
  go_as_a_group, happened, is_used, items_between, qualifies, shared_by, size_in_both, size_of,
}
import ./src/tracker { Saved, is_saved_form, last_members, may_return }

// Whether the label was given out, and no item has it, and it isn't resting.
spec fn is_gone(tracker: Tracker<Text>, label: Label) -> Bool {
  Int(label) <= tracker.lineage.label_count()
    and not is_used(tracker.labels, label)
    and last_members(tracker, label).size == 0
}

// Such a label never comes back, whatever runs and allowances follow.
pub fn advance_many(
  edit tracker: Tracker<Text>,
  runs: [(Grouping<Text, Int>, Options)],
  label: Label,
) {
  claim if is_gone(old tracker, label) {
    not is_used(tracker.labels, label) and is_gone(tracker, label)
  }

  for (today, options) in runs {
    invariant if is_gone(old tracker, label) { is_gone(tracker, label) }

    _ = tracker.advance(today, options)
  }
}

pub type Format = json | bytes

// A tracker that's saved can always be loaded, and has the same labels, runs, rests and links.
// These are the steps that both formats take with a Tracker. They're spelled out because the
// formats' own laws only cover a type whose Maps keep their order.
pub fn reloaded(tracker: Tracker<Text>, format: Format) -> Tracker<Text>? {
  claim (result is not none) == (tracker.lineage.run_count <= 1 << 48)
  claim if result is some(loaded) {
    loaded.labels == tracker.labels
      and loaded.lineage.run_count == tracker.lineage.run_count
      and same_spans(loaded.lineage.lives, tracker.lineage.lives)
      and is_permutation(loaded.lineage.links, tracker.lineage.links)
      and every label: Label { last_members(loaded, label) == last_members(tracker, label) }
  }

  saved = match format {
    :json => json.try_decode<Saved<Text>>(json.encode(tracker.stand_in()))
    :bytes => bytes.try_decode<Saved<Text>>(bytes.encode(tracker.stand_in()))
  }

  form = try saved
  loaded = try Tracker<Text>.from_stand_in(form)
  proof saved_alike(form, loaded, tracker)
  loaded
}

proof fn saved_alike(saved: Saved<Text>, a: Tracker<Text>, b: Tracker<Text>) {
  require is_saved_form(saved, a), is_saved_form(saved, b)
  claim a.labels == b.labels and same_spans(a.lineage.lives, b.lineage.lives)
  claim every label: Label { last_members(a, label) == last_members(b, label) }

  prove every item, label in a.labels { b.labels.get(item) == label }
}

// Nor does a retired label come back if the tracker is saved and loaded before every run.
pub fn advance_nightly(
  edit tracker: Tracker<Text>,
  runs: [(Grouping<Text, Int>, Options, Format)],
  label: Label,
) {
  claim if is_gone(old tracker, label) {
    not is_used(tracker.labels, label) and is_gone(tracker, label)
  }

  for (today, options, format) in runs {
    invariant if is_gone(old tracker, label) { is_gone(tracker, label) }

    tracker = reloaded(tracker, format) else return
    _ = tracker.advance(today, options)
  }
}

// The harm, with no word of rests: a label that has missed more runs in a row than the next run's
// allowance isn't in that run, whatever the earlier allowances were. Returns false if the label was
// in one of the runs that it was to miss.
pub fn advance_too_late(
  edit tracker: Tracker<Text>,
  missed: [(Grouping<Text, Int>, Options)],
  today: Grouping<Text, Int>,
  options: Options,
  label: Label,
) -> Bool {
  proved require 1 <= Int(label) <= tracker.lineage.label_count()
    and missed.size > options.allowance
  claim if result { not is_used(tracker.labels, label) }

  for count, (night, its_options) in missed {
    invariant Int(label) <= tracker.lineage.label_count() and has_missed(tracker, label, count)

    _ = tracker.advance(night, its_options)
    if tracker.labels.values().has(label) { return false }
    prove not is_used(tracker.labels, label)
  }

  spec late = tracker
  report = tracker.advance(today, options)
  prove every group, _ in report.labels {
    not may_return(late, today.group_of, label, group, options)
  }

  true
}

spec fn has_missed(tracker: Tracker<Text>, label: Label, count: Int) -> Bool {
  life = tracker.lineage.lives.get(Int(label) - 1) else return false
  life.retired_in is not none or missed_by(life, tracker.lineage.run_count) >= count
}

// Whether both have the same items, and any two items are together in both or in neither.
spec fn same_groups(before: Map<Text, Label>, today: Map<Text, Int>) -> Bool {
  (every item: Text { before.has(item) == today.has(item) }) and every a, group in today {
    every b, other in today { (group == other) == (before.get(a) == before.get(b)) }
  }
}

// If the groups were only renumbered, every item keeps its label and the report is unchanged.
pub fn advance_renumbered(
  edit tracker: Tracker<Text>,
  today: Grouping<Text, Int>,
  options: Options,
) -> Report<Text, Int> {
  spec before = old tracker.labels
  proved require same_groups(tracker.labels, today.group_of)
  claim every item: Text { tracker.labels.get(item) == before.get(item) }
  claim result.is_unchanged() and result.moved.is_empty() and result.carried.is_empty()
  claim result.joined.is_empty() and result.left.is_empty()
  claim every event in result.events { event is :continued(_) }

  report = tracker.advance(today, options)
  prove every item, group in today.group_of { report.labels.get(group) == before.get(item) } by {
    keeps_label(before, today.group_of, report.labels, options, item)
  }

  prove every flow in report.flows { flow.from == flow.to } by {
    only_stays(before, tracker.labels, flow.from, flow.to)
  }

  prove every event in report.events { event is :continued(_) } by {
    only_continues(report.flows, event)
  }

  report
}

// Conversely, a report only says that it's unchanged if every item has the label that it had.
pub fn advance_unchanged(
  edit tracker: Tracker<Text>,
  today: Grouping<Text, Int>,
  options: Options,
) -> Bool {
  claim if result { tracker.labels == old tracker.labels }

  tracker.advance(today, options).is_unchanged()
}

proof fn only_continues(flows: [Flow], event: Event) {
  require every flow in flows { flow.from == flow.to and flow.kind == :stayed }
  require every j in 0..flows.size {
    every i in 0..j { flows[i].from != flows[j].from }
  }

  require happened(event, flows)
  claim event is :continued(_)
}

proof fn only_stays(before: Map<Text, Label>, after: Map<Text, Label>, from: Label?, to: Label?) {
  require every item: Text { after.get(item) == before.get(item) }
  claim if items_between(before, after, from, to) >= 1 { from == to }
}

// An item's group qualifies for its label, and neither of them qualifies for anything else.
proof fn keeps_label(
  before: Map<Text, Label>,
  today: Map<Text, Int>,
  labels: Map<Int, Label>,
  options: Options,
  item: Text,
) {
  require same_groups(before, today), today.has(item), labels.has(today[item])
  require every group, label in labels {
    not is_used(before, label) or qualifies(before, today, label, group, options)
  }

  require if qualifies(before, today, before[item], today[item], options) {
    is_used(before, labels[today[item]]) or is_used(labels, before[item])
  }

  claim labels[today[item]] == before[item]

  qualifies_for_own(before, today, options, item)
}

proof fn qualifies_for_own(
  before: Map<Text, Label>,
  today: Map<Text, Int>,
  options: Options,
  item: Text,
) {
  require same_groups(before, today), today.has(item)
  claim qualifies(before, today, before[item], today[item], options)

  (label, group) = (before[item], today[item])
  old_members = before.entry_list().filter(entry => entry.value == label)
  new_members = today.entry_list().filter(entry => entry.value == group)

  // All of the group had the label, and the label had no more members than that, so both shares
  // are 1.
  prove shared_by(before, today, label, group) == size_of(today, group)
  prove every entry in old_members { today.get(entry.key) == group }
  pigeonhole(old_members, entry => entry.key, new_members.map(entry => entry.key))
}

// Whether some item was with this one in one run, and is in the other run but not with it.
spec fn has_other_company(one: Map<Text, Label>, other: Map<Text, Label>, item: Text) -> Bool {
  any companion, label in one {
    one.get(item) == label and other.has(companion) and other.get(companion) != other.get(item)
  }
}

// The two harms, with no word of shares or links. An item that's listed as moved has parted from an
// old companion and found a new one, and both are in both runs. A split does just the first, a
// merge just the second, and items that join or leave do neither. And an item that goes between two
// groups that carry on is never missed.
pub fn advance_moving(
  edit tracker: Tracker<Text>,
  today: Grouping<Text, Int>,
  options: Options,
) -> Report<Text, Int> {
  spec before = old tracker.labels
  claim every move in result.moved {
    has_other_company(before, tracker.labels, move.item)
      and has_other_company(tracker.labels, before, move.item)
  }

  claim every item, to in tracker.labels {
    if before.get(item) is some(from)
        and from != to
        and is_used(tracker.labels, from)
        and is_used(before, to) {
      any move in result.moved { move.item == item }
    }
  }

  report = tracker.advance(today, options)
  prove every item, label in tracker.labels {
    if is_used(before, label) { is_inherited(before, tracker.labels, label) }
  } by {
    prove qualifies(before, today.group_of, label, today.group_of[item], options)
    prove any it, group in today.group_of {
      group == today.group_of[item] and before.get(it) == label
    }
  }

  prove every move in report.moved {
    has_other_company(before, tracker.labels, move.item)
      and has_other_company(tracker.labels, before, move.item)
  } by {
    merge_is_linked(before, tracker.labels, options, move.item)
    split_is_linked(before, tracker.labels, options, move.item)
  }

  report
}

// Whether some item has this label in both runs.
spec fn is_inherited(before: Map<Text, Label>, after: Map<Text, Label>, label: Label) -> Bool {
  any item, it in after { it == label and before.get(item) == label }
}

// If all that remains of an item's old group went with it, they went as a group.
proof fn merge_is_linked(
  before: Map<Text, Label>,
  after: Map<Text, Label>,
  options: Options,
  item: Text,
) {
  require before.has(item), after.has(item), before[item] != after[item]
  require if is_used(after, before[item]) { is_inherited(before, after, before[item]) }
  claim has_other_company(before, after, item)
    or go_as_a_group(before, after, before[item], after[item], options)

  (from, to) = (before[item], after[item])
  if not has_other_company(before, after, item) {
    remaining = before.entry_list().filter(entry => entry.value == from and after.has(entry.key))
    together =
      after.entry_list().filter(entry => entry.value == to and before.get(entry.key) == from)
    prove every entry in remaining { after.get(entry.key) == to and before.get(entry.key) == from }
    pigeonhole(remaining, entry => entry.key, together.map(entry => entry.key))
    prove items_between(before, after, from, to) >= size_in_both(before, after, from)
    prove not is_used(after, from)
  }
}

// If all of an item's new group came with it, apart from newcomers, they went as a group.
proof fn split_is_linked(
  before: Map<Text, Label>,
  after: Map<Text, Label>,
  options: Options,
  item: Text,
) {
  require before.has(item), after.has(item), before[item] != after[item]
  require if is_used(before, after[item]) { is_inherited(before, after, after[item]) }
  claim has_other_company(after, before, item)
    or go_as_a_group(before, after, before[item], after[item], options)
}

// The harm that the least link size is there to stop, with no word of shares. Say that fewer items
// than that leave some of their old group for some of another, and either group carries on. Then
// they've moved, and the lineage has no new link between the two.
pub fn advance_straying(
  edit tracker: Tracker<Text>,
  today: Grouping<Text, Int>,
  options: Options,
) -> Report<Text, Int> {
  spec before = old tracker.labels
  claim every item, to in tracker.labels {
    if is_stray(before, tracker.labels, item, options.least_link_size) {
      (any move in result.moved { move.item == item }) and every link in tracker.lineage.links {
        (old tracker).lineage.links.has(link) or link.from != before[item] or link.to != to
      }
    }
  }

  report = tracker.advance(today, options)
  prove every item, to in tracker.labels {
    if is_stray(before, tracker.labels, item, options.least_link_size) {
      not go_as_a_group(before, tracker.labels, before[item], to, options)
    }
  } by {
    stray_is_not_linked(before, tracker.labels, options, item)
  }

  report
}

spec fn is_stray(
  before: Map<Text, Label>,
  after: Map<Text, Label>,
  item: Text,
  least: Int,
) -> Bool {
  from = before.get(item) else return false
  to = after.get(item) else return false
  from != to
    and items_between(before, after, from, to) < least
    and has_other_company(before, after, item)
    and has_other_company(after, before, item)
    and (is_used(after, from) or is_used(before, to))
}

proof fn stray_is_not_linked(
  before: Map<Text, Label>,
  after: Map<Text, Label>,
  options: Options,
  item: Text,
) {
  require is_stray(before, after, item, options.least_link_size)
  claim not go_as_a_group(before, after, before[item], after[item], options)

  (from, to) = (before[item], after[item])
  remaining =
    before.entry_list().filter(entry => entry.value == from and after.get(entry.key) == to)
  together = after.entry_list().filter(entry => entry.value == to and before.get(entry.key) == from)
  pigeonhole(together, entry => entry.key, remaining.map(entry => entry.key))
  prove items_between(before, after, from, to) < size_in_both(before, after, from)
  prove items_between(before, after, from, to) < size_in_both(after, before, to)
}

// Given the labels, the least link size never adds a link, nor takes away one that's as large as
// it.
pub proof fn only_small_links_go(
  before: Map<Text, Label>,
  after: Map<Text, Label>,
  from: Label,
  to: Label,
  options: Options,
) {
  spec is_linked = go_as_a_group(before, after, from, to, options)
  spec was_linked =
    go_as_a_group(before, after, from, to, Options { ..options, least_link_size: 1 })
  claim if is_linked { was_linked }
  claim if was_linked and items_between(before, after, from, to) >= options.least_link_size {
    is_linked
  }
}

// In any tracker, a label is current exactly when some item has it.
pub proof fn current_means_used(tracker: Tracker<Text>, label: Label) {
  claim tracker.lineage.is_current(label) == is_used(tracker.labels, label)
}

// It's resting exactly when it remembers some members, and otherwise it's retired.
pub proof fn retired_means_gone(tracker: Tracker<Text>, label: Label) {
  claim (tracker.lineage.status(label) == :resting) == (last_members(tracker, label).size > 0)
  claim (tracker.lineage.status(label) == :retired) == (Int(label) >= 1 and is_gone(tracker, label))
}

// With an allowance of 0, no label rests or returns, whatever came before.
pub fn advance_impatiently(
  edit tracker: Tracker<Text>,
  today: Grouping<Text, Int>,
  options: Options,
) -> Report<Text, Int> {
  proved require options.allowance == 0
  claim result.began_resting.is_empty() and result.returned.is_empty()
  claim every life in tracker.lineage.lives { life.status() != :resting }

  spec earlier = tracker
  report = tracker.advance(today, options)
  prove every life in earlier.lineage.lives {
    if is_resting(life) { missed_by(life, earlier.lineage.run_count) >= 1 }
  }

  prove every life in tracker.lineage.lives { not is_resting(life) }
  prove every group, label in report.labels {
    not may_return(earlier, today.group_of, label, group, options)
  }

  prove every label: Label { not report.began_resting.has(label) }
  prove every label: Label { not report.returned.has(label) }
  prove if report.returned.size > 0 { report.returned.has(report.returned[0]) }
  report
}

// A generic function is only proved for the types that it's called with.
pub fn grouping_of_lists(groups: [List<Text>]) -> Grouping<Text, Int> {
  Grouping.of_lists<Text>(groups)
}

pub fn grouping_of_rows(rows: [(Text, Int)]) -> Grouping<Text, Int> { Grouping.of_rows(rows) }
