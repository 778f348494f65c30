// Laws that follow from the claims on Tracker.advance, in the order of "What's proved" in
// README.md, which names each one. This file is only here for its proofs, and the package's users
// can't import it. The laws' terms and lemmas are in its two parts.
part src/law_terms, src/lemmas/laws

import bytes
import json
import ./regroup { Event, Flow, Grouping, Label, Options, Report, Tracker }
import ./src/lineage_terms { is_resting, missed_by, same_spans }
import ./src/terms {
  go_as_a_group, happened, is_used, items_between, qualifies, shared_by, size_in_both, size_of,
}
import ./src/tracker { Saved, is_saved_form, last_members, may_return }

// Labels

// If the groups were only renumbered, every item keeps its label and the report is unchanged.
pub fn advance_renumbered(
  edit tracker: Tracker<Text>,
  today: Grouping<Text, Int>,
  options: Options,
) -> Report<Text, Int> {
  spec before = old tracker.labels
  proved require same_groups(tracker.labels, today.group_of)
  claim every item: Text { tracker.labels.get(item) == before.get(item) }
  claim result.is_unchanged() and result.moved.is_empty() and result.carried.is_empty()
  claim result.joined.is_empty() and result.left.is_empty()
  claim every event in result.events { event is :continued(_) }

  report = tracker.advance(today, options)
  prove every item, group in today.group_of { report.labels.get(group) == before.get(item) } by {
    keeps_label(before, today.group_of, report.labels, options, item)
  }

  prove every flow in report.flows { flow.from == flow.to } by {
    only_stays(before, tracker.labels, flow.from, flow.to)
  }

  prove every event in report.events { event is :continued(_) } by {
    only_continues(report.flows, event)
  }

  report
}

// A report only says that it's unchanged if every item has the label that it had.
pub fn advance_unchanged(
  edit tracker: Tracker<Text>,
  today: Grouping<Text, Int>,
  options: Options,
) -> Bool {
  claim if result { tracker.labels == old tracker.labels }

  tracker.advance(today, options).is_unchanged()
}

// Rests and retirement

// A label is in use exactly when some item has it.
pub proof fn current_means_used(tracker: Tracker<Text>, label: Label) {
  claim tracker.lineage.is_current(label) == is_used(tracker.labels, label)
}

// A label is resting exactly when it remembers some members. Any other that was given out, and that
// no item has, is retired.
pub proof fn retired_means_gone(tracker: Tracker<Text>, label: Label) {
  claim (tracker.lineage.status(label) == :resting) == (last_members(tracker, label).size > 0)
  claim (tracker.lineage.status(label) == :retired) == (Int(label) >= 1 and is_gone(tracker, label))
}

// The harm, with no word of rests: a label that has missed more runs in a row than the next run's
// allowance isn't in that run, whatever the earlier allowances were. Returns false if the label was
// in one of the runs that it was to miss.
pub fn advance_too_late(
  edit tracker: Tracker<Text>,
  missed: [(Grouping<Text, Int>, Options)],
  today: Grouping<Text, Int>,
  options: Options,
  label: Label,
) -> Bool {
  proved require 1 <= Int(label) <= tracker.lineage.label_count()
    and missed.size > options.allowance
  claim if result { not is_used(tracker.labels, label) }

  for count, (night, its_options) in missed {
    invariant Int(label) <= tracker.lineage.label_count() and has_missed(tracker, label, count)

    _ = tracker.advance(night, its_options)
    if tracker.labels.values().has(label) { return false }
    prove not is_used(tracker.labels, label)
  }

  spec late = tracker
  report = tracker.advance(today, options)
  prove every group, _ in report.labels {
    not may_return(late, today.group_of, label, group, options)
  }

  true
}

// With an allowance of 0, no label rests or returns, whatever came before.
pub fn advance_impatiently(
  edit tracker: Tracker<Text>,
  today: Grouping<Text, Int>,
  options: Options,
) -> Report<Text, Int> {
  proved require options.allowance == 0
  claim result.began_resting.is_empty() and result.returned.is_empty()
  claim every life in tracker.lineage.lives { life.status() != :resting }

  spec earlier = tracker
  report = tracker.advance(today, options)
  prove every life in earlier.lineage.lives {
    if is_resting(life) { missed_by(life, earlier.lineage.run_count) >= 1 }
  }

  prove every life in tracker.lineage.lives { not is_resting(life) }
  prove every group, label in report.labels {
    not may_return(earlier, today.group_of, label, group, options)
  }

  prove every label: Label { not report.began_resting.has(label) }
  prove every label: Label { not report.returned.has(label) }
  prove if report.returned.size > 0 { report.returned.has(report.returned[0]) }
  report
}

// A retired label never comes back, whatever runs and allowances follow.
pub fn advance_many(
  edit tracker: Tracker<Text>,
  runs: [(Grouping<Text, Int>, Options)],
  label: Label,
) {
  claim if is_gone(old tracker, label) {
    not is_used(tracker.labels, label) and is_gone(tracker, label)
  }

  for (today, options) in runs {
    invariant if is_gone(old tracker, label) { is_gone(tracker, label) }

    _ = tracker.advance(today, options)
  }
}

// A retired label never comes back, even if the tracker is saved and loaded before every run.
pub fn advance_nightly(
  edit tracker: Tracker<Text>,
  runs: [(Grouping<Text, Int>, Options, Format)],
  label: Label,
) {
  claim if is_gone(old tracker, label) {
    not is_used(tracker.labels, label) and is_gone(tracker, label)
  }

  for (today, options, format) in runs {
    invariant if is_gone(old tracker, label) { is_gone(tracker, label) }

    tracker = reloaded(tracker, format) else return
    _ = tracker.advance(today, options)
  }
}

// Reports and the lineage

// The two harms, with no word of shares or links. An item that's listed as moved has parted from an
// old companion and found a new one, and both are in both runs. A split does just the first, a
// merge just the second, and items that join or leave do neither. And an item that goes between two
// groups that carry on is never missed.
pub fn advance_moving(
  edit tracker: Tracker<Text>,
  today: Grouping<Text, Int>,
  options: Options,
) -> Report<Text, Int> {
  spec before = old tracker.labels
  claim every move in result.moved {
    has_other_company(before, tracker.labels, move.item)
      and has_other_company(tracker.labels, before, move.item)
  }

  claim every item, to in tracker.labels {
    if before.get(item) is some(from)
        and from != to
        and is_used(tracker.labels, from)
        and is_used(before, to) {
      any move in result.moved { move.item == item }
    }
  }

  report = tracker.advance(today, options)
  prove every item, label in tracker.labels {
    if is_used(before, label) { is_inherited(before, tracker.labels, label) }
  } by {
    prove qualifies(before, today.group_of, label, today.group_of[item], options)
    prove any it, group in today.group_of {
      group == today.group_of[item] and before.get(it) == label
    }
  }

  prove every move in report.moved {
    has_other_company(before, tracker.labels, move.item)
      and has_other_company(tracker.labels, before, move.item)
  } by {
    merge_is_linked(before, tracker.labels, options, move.item)
    split_is_linked(before, tracker.labels, options, move.item)
  }

  report
}

// The harm that the least link size is there to stop, with no word of shares. Say that fewer items
// than that leave some of their old group for some of another, and either group carries on. Then
// they've moved, and the lineage has no new link between the two.
pub fn advance_straying(
  edit tracker: Tracker<Text>,
  today: Grouping<Text, Int>,
  options: Options,
) -> Report<Text, Int> {
  spec before = old tracker.labels
  claim every item, to in tracker.labels {
    if is_stray(before, tracker.labels, item, options.least_link_size) {
      (any move in result.moved { move.item == item }) and every link in tracker.lineage.links {
        (old tracker).lineage.links.has(link) or link.from != before[item] or link.to != to
      }
    }
  }

  report = tracker.advance(today, options)
  prove every item, to in tracker.labels {
    if is_stray(before, tracker.labels, item, options.least_link_size) {
      not go_as_a_group(before, tracker.labels, before[item], to, options)
    }
  } by {
    stray_is_not_linked(before, tracker.labels, options, item)
  }

  report
}

// Given the labels, the least link size never adds a link, nor takes away one that's as large as
// it.
pub proof fn only_small_links_go(
  before: Map<Text, Label>,
  after: Map<Text, Label>,
  from: Label,
  to: Label,
  options: Options,
) {
  spec is_linked = go_as_a_group(before, after, from, to, options)
  spec was_linked =
    go_as_a_group(before, after, from, to, Options { ..options, least_link_size: 1 })
  claim if is_linked { was_linked }
  claim if was_linked and items_between(before, after, from, to) >= options.least_link_size {
    is_linked
  }
}

// Input and saving

// A grouping has just the lists or rows that it was given. Those claims are in src/grouping.stet,
// but a generic function is only proved for the types that it's called with.
pub fn grouping_of_lists(groups: [List<Text>]) -> Grouping<Text, Int> {
  Grouping.of_lists<Text>(groups)
}

pub fn grouping_of_rows(rows: [(Text, Int)]) -> Grouping<Text, Int> { Grouping.of_rows(rows) }

pub type Format = json | bytes

// A tracker that's saved can always be loaded, and has the same labels, runs, rests and links.
// These are the steps that both formats take with a Tracker. They're spelled out because the
// formats' own laws only cover a type whose Maps keep their order.
pub fn reloaded(tracker: Tracker<Text>, format: Format) -> Tracker<Text>? {
  claim (result is not none) == (tracker.lineage.run_count <= 1 << 48)
  claim if result is some(loaded) {
    loaded.labels == tracker.labels
      and loaded.lineage.run_count == tracker.lineage.run_count
      and same_spans(loaded.lineage.lives, tracker.lineage.lives)
      and is_permutation(loaded.lineage.links, tracker.lineage.links)
      and every label: Label { last_members(loaded, label) == last_members(tracker, label) }
  }

  saved = match format {
    :json => json.try_decode<Saved<Text>>(json.encode(tracker.stand_in()))
    :bytes => bytes.try_decode<Saved<Text>>(bytes.encode(tracker.stand_in()))
  }

  form = try saved
  loaded = try Tracker<Text>.from_stand_in(form)
  proof saved_alike(form, loaded, tracker)
  loaded
}
