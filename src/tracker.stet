// Carries labels from one run to the next.
part lineage, matching, saving, lemmas/tracker

import bytes { Bytes }
import json { Json }
import ./flows { Flow, find_flows, flows_show_use, inflow_is_size }
import ./grouping { Grouping }
import ./label { Label, label_of }
import ./lineage_terms {
  carried_to, could_follow, could_link, ends_in, has_distinct_routes, has_no_repeats, holds_links,
  is_by_run, is_made_by, links_fit, same_spans, spans_fit,
}
import ./options { Options }
import ./report { Report, make_report }
import ./tally { sizes, tally }
import ./terms {
  accounts_for, has_right_kind, inflow, is_one_to_one, is_used, lists_changes, lists_difference,
  lists_events, qualifies, really_changed, shared_by, size_of,
}

pub type Tracker<Item: Key + Ordered + Owned + Copy> {
  // Each item's label as of the last run.
  pub readonly labels: Map<Item, Label>,
  pub readonly lineage: Lineage,
  // The members that each resting label last had. An item may be among several labels' members.
  remembered: Map<Label, List<Item>>,
}
  claim every _, label in @labels { 1 <= Int(label) <= @lineage.label_count() }
  // A label that was given out is marked as retired exactly when no item has it.
  claim every index, life in @lineage.lives {
    (life.retired_in is none) == is_used(@labels, Label(index + 1))
  }
  // The last run carried no more items to a label than it has.
  claim every index, _ in @lineage.lives {
    carried_to(@lineage.links, @lineage.run_count, index + 1) <= size_of(@labels, Label(index + 1))
  }

pub fn Tracker.new() -> Tracker<Item> {
  Tracker { labels: Map(), lineage: Lineage.new(), remembered: Map() }
}

// Compares today's groups with the last run's, and makes them the last run. On the first run every
// group appears.
pub fn Tracker.advance<Item: Key + Ordered + Owned + Copy, Group: Key + Owned + Copy>(
  edit self,
  today: Grouping<Item, Group>,
  options: Options = Options {},
) -> Report<Item, Group> {
  spec before = old @labels
  spec used = (old @lineage).label_count()

  // Each of today's groups gets a label, which each of its members then has.
  claim every group: Group { result.labels.has(group) == is_used(today.group_of, group) }

  claim every item: Item {
    if today.group_of.get(item) is some(group) {
      @labels.get(item) == result.labels.get(group)
    } else {
      not @labels.has(item)
    }
  }

  // No two groups have the same label.
  claim is_one_to_one(result.labels)

  // A label is either brand new, or passes to a group that has the required shares.
  claim every group, label in result.labels {
    Int(label) > used or qualifies(before, today.group_of, label, group, options)
  }

  // A group that qualifies for a label only gets a new one if another group took that label.
  claim every item, group in today.group_of {
    if before.get(item) is some(label)
        and qualifies(before, today.group_of, label, group, options) {
      Int(result.labels[group]) <= used or is_used(result.labels, label)
    }
  }

  // A label that nobody had in the last run is brand new, so a retired one can't come back.
  claim @lineage.label_count() >= used
  claim every _, label in @labels { Int(label) > used or is_used(before, label) }

  // The flows count every item once.
  claim accounts_for(result.flows, before, @labels)
  claim every flow in result.flows { (flow.kind == :stayed) == (flow.from == flow.to) }
  claim every flow in result.flows { has_right_kind(flow, before, @labels, options) }

  // An item is only listed as moved or carried if its label changed, and with its true labels.
  claim really_changed(result.moved, before, @labels)
  claim really_changed(result.carried, before, @labels)

  // Every item whose label changed is listed once: as carried if its flow is a link, and otherwise
  // as moved. So is every item that joined or left.
  claim lists_changes(result.carried, before, @labels, result.flows, is_linked: true)
  claim lists_changes(result.moved, before, @labels, result.flows, is_linked: false)
  claim lists_difference(result.joined, @labels, before)
  claim lists_difference(result.left, before, @labels)

  // The events are just those that the links call for.
  claim lists_events(result.events, result.flows)

  // The lineage gains this run's new labels, retirements and links, and nothing else changes.
  claim @lineage.run_count == old @lineage.run_count + 1
  claim every index, life in @lineage.lives {
    if (old @lineage.lives).get(index) is some(earlier) {
      life.first_run == earlier.first_run
        and life.retired_in
          == (earlier.retired_in
            else if is_used(@labels, Label(index + 1)) { none } else { some(@lineage.run_count) })
    } else {
      life.first_run == @lineage.run_count and life.retired_in is none
    }
  }

  claim every link: Link {
    @lineage.links.has(link)
      == ((old @lineage).links.has(link) or is_made_by(link, result.flows, @lineage.run_count))
  }

  first_unused = Label(@lineage.label_count() + 1)
  resting = @remembered.keys()
  offered = resting.filter(label => @lineage.runs_missed(label) <= options.allowance)
  labels = choose_labels(@labels, @remembered, offered, today.group_of, first_unused, options)
  after = relabeled(today.group_of, labels)
  flows = find_flows(@labels, after, options)
  highest = highest_label(labels)
  prove every _, label in labels { is_used(after, label) }
  prove every _, label in after {
    label <= highest and (Int(label) > used or is_used(before, label))
  }

  prove every number in used + 1..=Int(highest) { is_used(labels, Label(number)) }
  prove every number in used + 1..=Int(highest) { is_used(after, Label(number)) }
  proof flows_follow(self, after, flows, highest, options)
  absent = @lineage.record(highest, flows, resting, options.allowance)

  // The lineage now counts every label in use, so the next run's new labels are past them all.
  prove every _, label in labels { 1 <= Int(label) <= @lineage.label_count() }

  prove every index, _ in @lineage.lives { index < used or is_used(after, Label(index + 1)) }
  prove every index, _ in @lineage.lives {
    ends_in(flows, index + 1)
      == (is_used(@labels, Label(index + 1)) and not is_used(after, Label(index + 1)))
  } by {
    flows_show_use(flows, @labels, after, Label(index + 1))
  }

  prove every index, life in @lineage.lives {
    (life.retired_in is none) == is_used(after, Label(index + 1))
  }

  prove every index, _ in @lineage.lives {
    carried_to(@lineage.links, @lineage.run_count, index + 1) <= size_of(after, Label(index + 1))
  } by {
    inflow_is_size(flows, @labels, after, Label(index + 1))
  }

  var report = make_report(@labels, after, labels, flows)
  report.began_resting = absent.filter(label => @lineage.runs_missed(label) == 1)
  report.returned = absent.filter(label => @lineage.is_current(label))
  report.retired = absent.filter(label => @lineage.status(label) == :retired)
  @remembered.retain((label, _) => @lineage.status(label) == :resting)
  remember(edit @remembered, @labels, Set.of(report.began_resting))
  @labels = after
  report
}

// Adds the members that these labels had.
fn remember<Item: Key + Owned + Copy>(
  edit remembered: Map<Label, List<Item>>,
  before: Map<Item, Label>,
  labels: Set<Label>,
) {
  if labels.is_empty() { return }
  for item, label in before {
    if labels.has(label) { remembered.get_or_insert(label, []).push(item) }
  }
}

// If this is written out in `advance`, importers are left claims to prove (test/importer.sh).
fn highest_label<Group: Key + Owned + Copy>(labels: Map<Group, Label>) -> Label {
  claim every _, label in labels { label <= result }
  claim result == Label(0) or is_used(labels, result)

  labels.values().max() else Label(0)
}

fn relabeled<Item: Key + Owned + Copy, Group: Key + Owned>(
  group_of: Map<Item, Group>,
  labels: Map<Group, Label>,
) -> Map<Item, Label> {
  claim every item: Item {
    if group_of.get(item) is some(group) {
      result.has(item) and result.get(item) == labels.get(group)
    } else {
      not result.has(item)
    }
  }

  var after = Map<Item, Label>()
  after.reserve(group_of.size)
  for item, group in group_of { after[item] = labels[group] }
  after
}
