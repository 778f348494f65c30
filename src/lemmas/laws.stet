// Steps in the proofs of the laws, in the order of proved.stet.
part of proved

// An item's group qualifies for its label, and neither of them qualifies for anything else.
proof fn keeps_label(
  before: Map<Text, Label>,
  today: Map<Text, Int>,
  labels: Map<Int, Label>,
  options: Options,
  item: Text,
) {
  require same_groups(before, today), today.has(item), labels.has(today[item])
  require every group, label in labels {
    not is_used(before, label) or qualifies(before, today, label, group, options)
  }

  require if qualifies(before, today, before[item], today[item], options) {
    is_used(before, labels[today[item]]) or is_used(labels, before[item])
  }

  claim labels[today[item]] == before[item]

  qualifies_for_own(before, today, options, item)
}

proof fn qualifies_for_own(
  before: Map<Text, Label>,
  today: Map<Text, Int>,
  options: Options,
  item: Text,
) {
  require same_groups(before, today), today.has(item)
  claim qualifies(before, today, before[item], today[item], options)

  (label, group) = (before[item], today[item])
  old_members = before.entry_list().filter(entry => entry.value == label)
  new_members = today.entry_list().filter(entry => entry.value == group)

  // All of the group had the label, and the label had no more members than that, so both shares
  // are 1.
  prove shared_by(before, today, label, group) == size_of(today, group)
  prove every entry in old_members { today.get(entry.key) == group }
  pigeonhole(old_members, entry => entry.key, new_members.map(entry => entry.key))
}

proof fn only_stays(before: Map<Text, Label>, after: Map<Text, Label>, from: Label?, to: Label?) {
  require every item: Text { after.get(item) == before.get(item) }
  claim if items_between(before, after, from, to) >= 1 { from == to }
}

proof fn only_continues(flows: [Flow], event: Event) {
  require every flow in flows { flow.from == flow.to and flow.kind == :stayed }
  require every j in 0..flows.size {
    every i in 0..j { flows[i].from != flows[j].from }
  }

  require happened(event, flows)
  claim event is :continued(_)
}

// Whether some item has this label in both runs.
spec fn is_inherited(before: Map<Text, Label>, after: Map<Text, Label>, label: Label) -> Bool {
  any item, it in after { it == label and before.get(item) == label }
}

// If all that remains of an item's old group went with it, they went as a group.
proof fn merge_is_linked(
  before: Map<Text, Label>,
  after: Map<Text, Label>,
  options: Options,
  item: Text,
) {
  require before.has(item), after.has(item), before[item] != after[item]
  require if is_used(after, before[item]) { is_inherited(before, after, before[item]) }
  claim has_other_company(before, after, item)
    or go_as_a_group(before, after, before[item], after[item], options)

  (from, to) = (before[item], after[item])
  if not has_other_company(before, after, item) {
    remaining = before.entry_list().filter(entry => entry.value == from and after.has(entry.key))
    together =
      after.entry_list().filter(entry => entry.value == to and before.get(entry.key) == from)
    prove every entry in remaining { after.get(entry.key) == to and before.get(entry.key) == from }
    pigeonhole(remaining, entry => entry.key, together.map(entry => entry.key))
    prove items_between(before, after, from, to) >= size_in_both(before, after, from)
    prove not is_used(after, from)
  }
}

// If all of an item's new group came with it, apart from newcomers, they went as a group.
proof fn split_is_linked(
  before: Map<Text, Label>,
  after: Map<Text, Label>,
  options: Options,
  item: Text,
) {
  require before.has(item), after.has(item), before[item] != after[item]
  require if is_used(before, after[item]) { is_inherited(before, after, after[item]) }
  claim has_other_company(after, before, item)
    or go_as_a_group(before, after, before[item], after[item], options)
}

proof fn stray_is_not_linked(
  before: Map<Text, Label>,
  after: Map<Text, Label>,
  options: Options,
  item: Text,
) {
  require is_stray(before, after, item, options.least_link_size)
  claim not go_as_a_group(before, after, before[item], after[item], options)

  (from, to) = (before[item], after[item])
  remaining =
    before.entry_list().filter(entry => entry.value == from and after.get(entry.key) == to)
  together = after.entry_list().filter(entry => entry.value == to and before.get(entry.key) == from)
  pigeonhole(together, entry => entry.key, remaining.map(entry => entry.key))
  prove items_between(before, after, from, to) < size_in_both(before, after, from)
  prove items_between(before, after, from, to) < size_in_both(after, before, to)
}

proof fn saved_alike(saved: Saved<Text>, a: Tracker<Text>, b: Tracker<Text>) {
  require is_saved_form(saved, a), is_saved_form(saved, b)
  claim a.labels == b.labels and same_spans(a.lineage.lives, b.lineage.lives)
  claim every label: Label { last_members(a, label) == last_members(b, label) }

  prove every item, label in a.labels { b.labels.get(item) == label }
}
