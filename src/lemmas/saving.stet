// Steps in the proofs about saving and loading.
part of tracker

proof fn saved_form_is_consistent<Item: Key + Ordered + Owned + Copy>(
  saved: Saved<Item>,
  tracker: Tracker<Item>,
) {
  require is_saved_form(saved, tracker), is_by_run(saved.links)
  require every entry in saved.labels { entry.members.all_distinct(item => item) }
  claim is_consistent(saved)

  prove every index, entry in saved.labels {
    entry.members.size == size_of(tracker.labels, Label(index + 1))
  } by {
    members_are_counted(entry.members, tracker.labels, Label(index + 1))
  }

  prove same_spans(lives_of(saved.labels), tracker.lineage.lives)
  prove every index, entry in saved.labels {
    has_group(life_of(entry)) == has_group(tracker.lineage.lives[index])
      and is_resting(life_of(entry)) == is_resting(tracker.lineage.lives[index])
      and went_missing(life_of(entry)) == missing_since(tracker.lineage.lives, entry.label)
  }

  prove every index, entry in saved.labels {
    if is_resting(life_of(entry)) {
      could_have_had(saved.links, went_missing(life_of(entry)), index + 1, entry.remembered.size)
    }
  } by {
    prove tracker.remembered.get(entry.label) == entry.remembered
    order_is_ignored(
      saved.links,
      tracker.lineage.links,
      went_missing(life_of(entry)),
      index + 1,
      entry.remembered.size,
    )
  }

  prove entries_fit(saved.labels)
  prove remembered_fit(saved.labels)
  prove every link in saved.links { could_link(lives_of(saved.labels), link) }
}

proof fn order_is_ignored(links: [Link], others: [Link], run: Int, number: Int, size: Int) {
  require is_permutation(links, others), could_have_had(others, run, number, size)
  claim could_have_had(links, run, number, size)
}

// What's read from a consistent saved form keeps the claims on a Tracker.
proof fn loaded_parts_agree<Item: Key + Ordered + Owned + Copy>(
  saved: Saved<Item>,
  labels: Map<Item, Label>,
  lineage: Lineage,
  remembered: Map<Label, List<Item>>,
) {
  require entries_fit(saved.labels), remembered_fit(saved.labels)
  require lists_spans(saved.labels, lineage.lives), lists_members(saved.labels, labels)
  require holds_remembered(remembered, saved.labels)
  claim every index, entry in saved.labels {
    entry.members.size == size_of(labels, Label(index + 1))
  } by {
    members_are_counted(entry.members, labels, Label(index + 1))
  }

  claim every index, entry in saved.labels {
    has_group(lineage.lives[index]) == has_group(life_of(entry))
      and is_resting(lineage.lives[index]) == is_resting(life_of(entry))
      and missing_since(lineage.lives, Label(index + 1)) == went_missing(life_of(entry))
  }

  claim every label, members in remembered { members == saved.labels[Int(label) - 1].remembered }
  claim remembered_apart(remembered, lineage.lives)
}
