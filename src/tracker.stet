// Carries labels from one run to the next.
part lineage, loading, matching, resting, saving, tracing
part lemmas/lineage, lemmas/saving, lemmas/tracker

import bytes { Bytes }
import json { Json }
import ./flows { Flow, find_flows, flows_show_use, inflow_is_size, outflow_is_within_size }
import ./grouping { Grouping }
import ./label { Label }
import ./lineage_terms {
  adds_carried, all_go_on, carried_from, carried_to, could_follow, could_have_had, could_link,
  flows_from, flows_to, gains_run, goes_on, has_group, has_no_repeats, holds_links, is_by_run,
  is_made_by, is_resting, links_fit, lists_absent, lists_resting, lists_status_changes, missed_by,
  rests_fit, same_spans, spans_fit, was_in_use, went_missing,
}
import ./options { Options }
import ./report { Report, Turnover, make_report }
import ./tally { sizes, tally }
import ./terms {
  accounts_for, are_members, has_distinct_routes, has_right_kind, inflow, is_one_to_one, is_rising,
  is_used, lists_changes, lists_difference, lists_events, outflow, passes_if_free, qualifies,
  qualifies_again, really_changed, shared_by, size_of,
}

pub type Tracker<Item: Key + Ordered + Owned + Copy> {
  // Each item's label as of the last run.
  pub readonly labels: Map<Item, Label>,
  pub readonly lineage: Lineage,
  // The members that each resting label last had. An item may be among several labels' members.
  remembered: Map<Label, List<Item>>,
}
  claim every _, label in @labels { 1 <= Int(label) <= @lineage.label_count() }
  // A label that was given out is marked as resting or retired exactly when no item has it.
  claim every index, life in @lineage.lives {
    has_group(life) == is_used(@labels, Label(index + 1))
  }
  claim remembers_resting(@remembered, @lineage.lives)
  claim remembered_apart(@remembered, @lineage.lives)
  claim remembers_carried(@remembered, @lineage.lives, @lineage.links)
  // The last run carried no more items to a label than it has.
  claim every index, _ in @lineage.lives {
    carried_to(@lineage.links, @lineage.run_count, index + 1) <= size_of(@labels, Label(index + 1))
  }

pub fn Tracker.new() -> Tracker<Item> {
  Tracker { labels: Map(), lineage: Lineage.new(), remembered: Map() }
}

// Compares today's groups with the last run's, and makes them the last run. On the first run every
// group appears.
pub fn Tracker.advance<Item: Key + Ordered + Owned + Copy, Group: Key + Owned + Copy>(
  edit self,
  today: Grouping<Item, Group>,
  options: Options = Options {},
) -> Report<Item, Group> {
  spec before = old @labels
  spec used = (old @lineage).label_count()
  spec rested = old @remembered

  // Each of today's groups gets a label, which each of its members then has.
  claim every group: Group { result.labels.has(group) == is_used(today.group_of, group) }

  claim every item: Item {
    if today.group_of.get(item) is some(group) {
      @labels.get(item) == result.labels.get(group)
    } else {
      not @labels.has(item)
    }
  }

  // No two groups have the same label.
  claim is_one_to_one(result.labels)

  // A label is brand new, or it passes or returns to a group that has the required shares.
  claim are_earned(result.labels, old self, today.group_of, options)

  // A group that qualifies for a label of the last run only gets a new or a resting one if another
  // group took that label.
  claim passes_if_free(result.labels, before, today.group_of, options)

  // A group that a resting label may return to only gets a new one if another group took that
  // label.
  claim returns_if_free(result.labels, old self, today.group_of, options)

  // A label that was neither in use nor resting is brand new, so a retired one can't come back.
  claim @lineage.label_count() >= used
  claim every _, label in @labels {
    Int(label) > used or is_used(before, label) or rested.has(label)
  }

  // The flows count every item once.
  claim accounts_for(result.flows, before, @labels)
  claim every flow in result.flows { (flow.kind == :stayed) == (flow.from == flow.to) }
  claim every flow in result.flows { has_right_kind(flow, before, @labels, options) }

  // An item is only listed as moved or carried if its label changed, and with its true labels.
  claim really_changed(result.moved, before, @labels)
  claim really_changed(result.carried, before, @labels)

  // Every item whose label changed is listed once: as carried if its flow is a link, and otherwise
  // as moved. So is every item that joined or left.
  claim lists_changes(result.carried, before, @labels, result.flows, is_linked: true)
  claim lists_changes(result.moved, before, @labels, result.flows, is_linked: false)
  claim lists_difference(result.joined, @labels, before)
  claim lists_difference(result.left, before, @labels)

  // The events are just those that the links call for.
  claim lists_events(result.events, result.flows)

  // The lineage gains this run's new labels, rests, returns, retirements and links, and nothing
  // else changes. It goes by the flows, which lead to just the labels in use.
  claim gains_run(@lineage, old @lineage, result.flows, options.allowance)
  claim every label: Label {
    flows_to(result.flows, Int(label)) == is_used(@labels, label)
  }

  // A resting label remembers just the members that it last had.
  claim remembers_last(@remembered, rested, before)

  // The three lists have just the labels whose status changed.
  claim lists_turnover(result.began_resting, result.returned, result.retired, old self, self)

  labels = @choose(today.group_of, options)
  after = relabeled(today.group_of, labels)
  flows = find_flows(@labels, after, options)
  highest = highest_label(labels)
  proof run_could_follow(self, today.group_of, labels, after, flows, highest, options)

  turnover = @lineage.record(highest, flows, @remembered.keys(), options.allowance)
  update_remembered(edit @remembered, @labels, @lineage, turnover.began_resting)
  proof run_keeps_claims(old self, @lineage, @remembered, after, flows, highest, options.allowance)

  report = make_report(@labels, after, labels, flows, turnover)
  @labels = after
  report
}

// Returns a label for each of today's groups.
fn Tracker.choose<Item: Key + Ordered + Owned + Copy, Group: Key + Owned + Copy>(
  self,
  today: Map<Item, Group>,
  options: Options,
) -> Map<Group, Label> {
  spec used = @lineage.label_count()
  claim every group: Group { result.has(group) == is_used(today, group) }
  claim is_one_to_one(result)
  claim are_earned(result, self, today, options)
  claim passes_if_free(result, @labels, today, options)
  claim returns_if_free(result, self, today, options)
  claim every _, label in result {
    every number in used + 1..Int(label) { is_used(result, Label(number)) }
  }

  first_unused = Label(@lineage.label_count() + 1)
  choose_labels(@labels, @offered(options.allowance), today, first_unused, options)
}

// Returns the resting labels that may still return.
fn Tracker.offered(self, allowance: Int) -> Map<Label, Offer<Item>> {
  claim every label: Label {
    result.has(label)
      == (@remembered.has(label)
        and missed_by(@lineage.lives[Int(label) - 1], @lineage.run_count) <= allowance)
  }

  claim every label, offer in result {
    offer.members == @remembered[label] and offer.missing_in == missing_since(@lineage.lives, label)
  }

  var offered = Map<Label, Offer<Item>>()
  for label, members in @remembered {
    if @lineage.runs_missed(label) > allowance { continue }
    missing_in = @lineage.lives[Int(label) - 1].resting_since()
      else panic("only a resting label remembers members")
    offered[label] = Offer { members, missing_in }
  }

  offered
}

fn highest_label<Group: Key + Owned + Copy>(labels: Map<Group, Label>) -> Label {
  claim every _, label in labels { label <= result }
  claim result == Label(0) or is_used(labels, result)

  labels.values().max() else Label(0)
}

fn relabeled<Item: Key + Owned + Copy, Group: Key + Owned>(
  group_of: Map<Item, Group>,
  labels: Map<Group, Label>,
) -> Map<Item, Label> {
  claim every item: Item {
    if group_of.get(item) is some(group) {
      result.has(item) and result.get(item) == labels.get(group)
    } else {
      not result.has(item)
    }
  }

  var after = Map<Item, Label>()
  after.reserve(group_of.size)
  for item, group in group_of { after[item] = labels[group] }
  after
}
