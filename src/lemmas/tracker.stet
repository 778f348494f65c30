// Steps in the proofs about a Tracker and its saved form.
part of tracker

proof fn flows_follow<Item: Key + Ordered + Owned + Copy>(
  tracker: Tracker<Item>,
  after: Map<Item, Label>,
  flows: [Flow],
  highest: Label,
  options: Options,
) {
  require accounts_for(flows, tracker.labels, after)
  require every flow in flows { has_right_kind(flow, tracker.labels, after, options) }
  require every _, label in after {
    label <= highest
      and (Int(label) > tracker.lineage.label_count() or is_used(tracker.labels, label))
  }

  claim could_follow(flows, tracker.lineage.lives, highest)

  prove every flow in flows {
    if flow.to is some(to) { is_used(after, to) }
  }
}

proof fn saved_form_is_consistent<Item: Key + Ordered + Owned + Copy>(
  saved: Saved<Item>,
  tracker: Tracker<Item>,
) {
  require is_saved_form(saved, tracker), is_by_run(saved.links)
  require every entry in saved.labels { entry.members.all_distinct(item => item) }
  claim is_consistent(saved)

  prove every index, entry in saved.labels {
    entry.members.size == size_of(tracker.labels, Label(index + 1))
  } by {
    members_are_counted(saved.labels, tracker.labels, index)
  }

  prove entries_fit(saved.labels)
}

proof fn members_are_counted<Item: Key + Owned + Copy>(
  entries: [SavedLabel<Item>],
  labels: Map<Item, Label>,
  index: Int,
) {
  require lists_members(entries, labels),
    0 <= index < entries.size,
    Int(entries[index].label) == index + 1
  require entries[index].members.all_distinct(item => item)
  claim entries[index].members.size == size_of(labels, Label(index + 1))

  members = entries[index].members
  labeled = labels.entry_list().filter(entry => entry.value == Label(index + 1))
  pigeonhole(labeled, entry => entry.key, members)
  pigeonhole(members, item => item, labeled.map(entry => entry.key))
}
