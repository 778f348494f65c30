// Decides which new group, if any, each old label passes to.
//
// It's a part of tracker so that `choose_labels` can be private. If another module could call it,
// each importer would have to prove its `proved require` again, for its own types.
part of tracker

// An old group and a new one that have members in common.
data Overlap<Group: Owned> { label: Label, group: Group, shared: Int, old_size: Int, new_size: Int }

// A resting label that may return in this run: the members that it last had, and the run that it
// went missing in.
data Offer<Item: Owned> { members: [Item], missing_in: Int }

// Returns a label for each of today's groups. One that inherits none from the last run may take one
// of the resting labels that are `offered`. Failing that it gets an unused label, counting up from
// `first_unused`.
fn choose_labels<Item: Key + Ordered + Owned + Copy, Group: Key + Owned + Copy>(
  before: Map<Item, Label>,
  offered: Map<Label, Offer<Item>>,
  today: Map<Item, Group>,
  first_unused: Label,
  options: Options,
) -> Map<Group, Label> {
  proved require every _, label in before { label < first_unused }
  proved require every label, _ in offered { label < first_unused and not is_used(before, label) }

  claim every group: Group { result.has(group) == is_used(today, group) }

  claim is_one_to_one(result)
  claim every group, label in result {
    label >= first_unused
      or qualifies(before, today, label, group, options)
      or (offered.has(label) and qualifies_again(offered[label].members, today, group, options))
  }

  claim every _, label in result {
    label >= first_unused or is_used(before, label) or offered.has(label)
  }

  // No number is skipped, since the lineage would take it for a label in use.
  claim every _, label in result {
    every number in Int(first_unused)..Int(label) { is_used(result, Label(number)) }
  }

  claim passes_if_free(result, before, today, options)
  claim every label, offer in offered {
    every group, given in result {
      if qualifies_again(offer.members, today, group, options) {
        given < first_unused or is_used(result, label)
      }
    }
  }

  least = least_members(today)
  new_sizes = sizes(today)
  resting_candidates = candidates_for_resting(offered, today, new_sizes, least, options)
  latest_rest = latest_rests(resting_candidates, offered)
  current_candidates = candidates_for_current(before, today, new_sizes, least, latest_rest, options)

  var labels = Map<Group, Label>()
  pass_labels(edit labels, current_candidates)
  spec inherited = labels
  prove every group, label in inherited {
    qualifies(before, today, label, group, options) and is_used(before, label) and least.has(group)
  }

  prove every item, group in today {
    if before.get(item) is some(label) and qualifies(before, today, label, group, options) {
      inherited.has(group) or is_used(inherited, label)
    }
  }

  pass_labels(edit labels, resting_candidates)
  spec passed = labels
  prove every group, label in passed {
    least.has(group)
      and (inherited.get(group) == label
        or (offered.has(label) and qualifies_again(offered[label].members, today, group, options)))
  }

  prove every label, offer in offered {
    every group, _ in least {
      if qualifies_again(offer.members, today, group, options) {
        passed.has(group) or is_used(passed, label)
      }
    }
  }

  var unlabeled = least.keys().filter(group => not labels.has(group))
  unlabeled.sort_by(group => least[group])
  prove every group in unlabeled { least.has(group) and not labels.has(group) }
  add_new_labels(edit labels, unlabeled, first_unused)
  prove every _, label in labels { Int(label) < Int(first_unused) + unlabeled.size }
  prove every _, label in labels {
    every number in Int(first_unused)..Int(label) {
      labels.get(unlabeled[number - Int(first_unused)]) == Label(number)
    }
  }

  prove every group, label in passed { labels.get(group) == label }
  prove every group, label in inherited { labels.get(group) == label }
  prove every label: Label {
    if is_used(passed, label) or is_used(inherited, label) { is_used(labels, label) }
  }

  labels
}

// What a group with no resting label has for its latest rest. Runs count from 1, so it sorts first.
const no_resting_label = 0

// Returns the groups that qualify for the last run's labels, best first.
fn candidates_for_current<Item: Key + Ordered + Owned + Copy, Group: Key + Owned + Copy>(
  before: Map<Item, Label>,
  today: Map<Item, Group>,
  new_sizes: Map<Group, Int>,
  least: Map<Group, Item>,
  latest_rest: Map<Group, Int>,
  options: Options,
) -> List<Overlap<Group>> {
  proved require every group, size in new_sizes { size == size_of(today, group) }
  claim every it in result { qualifies(before, today, it.label, it.group, options) }
  claim every it in result { is_used(today, it.group) and is_used(before, it.label) }
  claim every item, group in today {
    if before.get(item) is some(label) and qualifies(before, today, label, group, options) {
      any it in result { it.group == group and it.label == label }
    }
  }

  var candidates = overlaps(before, today, new_sizes).filter(it => may_inherit(it, options))

  // The most shared members win. A tie goes to a group with no resting label to fall back on, and
  // then to the one whose latest rest began earliest. So after a brief merge, the group that lost
  // its label in it gives way, and gets that one back. Next come the fewest unshared members, and
  // the oldest label. The last tie goes by the members, since the groups' names and order are
  // arbitrary.
  candidates.sort_by(
    it => (
      -it.shared,
      latest_rest.get(it.group) else no_resting_label,
      it.old_size + it.new_size,
      it.label,
      least[it.group],
    )
  )
  candidates
}

// Returns the groups that qualify for the resting labels that are offered, best first.
fn candidates_for_resting<Item: Key + Ordered + Owned + Copy, Group: Key + Owned + Copy>(
  offered: Map<Label, Offer<Item>>,
  today: Map<Item, Group>,
  new_sizes: Map<Group, Int>,
  least: Map<Group, Item>,
  options: Options,
) -> List<Overlap<Group>> {
  proved require every group, size in new_sizes { size == size_of(today, group) }
  claim every it in result {
    offered.has(it.label)
      and is_used(today, it.group)
      and qualifies_again(offered[it.label].members, today, it.group, options)
  }

  claim every label, offer in offered {
    every group: Group {
      if qualifies_again(offer.members, today, group, options) {
        any it in result { it.group == group and it.label == label }
      }
    }
  }

  var found = List<Overlap<Group>>()
  for next, next_offer in offered {
    invariant every it in found {
      offered.has(it.label)
        and is_used(today, it.group)
        and is_overlap(it, offered[it.label].members, today)
    }

    invariant every label, offer in offered {
      every group: Group {
        if not _rest.has(label) and qualifies_again(offer.members, today, group, options) {
          any it in found { it.group == group and it.label == label }
        }
      }
    }

    found.append(remembered_overlaps(next, next_offer.members, today, new_sizes))
  }

  var candidates = found.filter(it => may_inherit(it, options))

  // Several labels may remember the same members. The one that they had last went missing last.
  candidates.sort_by(
    it => (
      -it.shared,
      it.old_size + it.new_size,
      -offered[it.label].missing_in,
      it.label,
      least[it.group],
    )
  )
  candidates
}

// For each group that a resting label may return to, the latest run in which such a label went
// missing.
fn latest_rests<Item: Owned, Group: Key + Owned + Copy>(
  resting_candidates: [Overlap<Group>],
  offered: Map<Label, Offer<Item>>,
) -> Map<Group, Int> {
  var latest = Map<Group, Int>()
  for it in resting_candidates {
    missing_in = offered[it.label].missing_in
    edit run = latest.get_or_insert(it.group, missing_in)
    run = max(run, missing_in)
  }

  latest
}

fn least_members<Item: Key + Ordered + Owned + Copy, Group: Key + Owned + Copy>(
  today: Map<Item, Group>,
) -> Map<Group, Item> {
  claim every group: Group { result.has(group) == is_used(today, group) }

  var least = Map<Group, Item>()
  for item, group in today {
    edit so_far = least.get_or_insert_by(group, () => item)
    if item < so_far { so_far = item }
  }

  least
}

fn overlaps<Item: Key + Owned + Copy, Group: Key + Owned + Copy>(
  before: Map<Item, Label>,
  today: Map<Item, Group>,
  new_sizes: Map<Group, Int>,
) -> List<Overlap<Group>> {
  proved require every group, size in new_sizes { size == size_of(today, group) }
  claim every it in result {
    it.shared == shared_by(before, today, it.label, it.group)
      and it.shared >= 1
      and it.old_size == size_of(before, it.label)
      and it.new_size == size_of(today, it.group)
  }

  claim every it in result {
    any item, group in today { group == it.group and before.get(item) == it.label }
  }

  claim every item, group in today {
    if before.get(item) is some(label) {
      any it in result { it.group == group and it.label == label }
    }
  }

  old_sizes = sizes(before)
  counts = count_pairs(before, today)
  var found = List<Overlap<Group>>()
  for (earlier, group), shared in counts {
    invariant every pair, _ in counts {
      if pair.0 is some(label) and not _rest.has(pair) {
        any it in found { it.group == pair.1 and it.label == label }
      }
    }

    label = earlier else continue
    found.push(Overlap {
      label,
      group,
      shared,
      old_size: old_sizes[label],
      new_size: new_sizes[group],
    })
  }

  found
}

// Counts today's items by the label that they had, if any, and the group that they're in.
fn count_pairs<Item: Key + Owned + Copy, Group: Key + Owned + Copy>(
  before: Map<Item, Label>,
  today: Map<Item, Group>,
) -> Map<(Label?, Group), Int> {
  claim every item, group in today { result.has((before.get(item), group)) }
  claim every pair, count in result {
    count >= 1 and any item, group in today { pair == (before.get(item), group) }
  }

  claim every pair, count in result {
    if pair.0 is some(label) { count == shared_by(before, today, label, pair.1) }
  }

  tally(today.map((item, group) => (before.get(item), group)))
}

// Each remembered member is looked up once, so a resting label is only compared with the groups
// that have some of them.
fn remembered_overlaps<Item: Key + Owned + Copy, Group: Key + Owned + Copy>(
  label: Label,
  members: [Item],
  today: Map<Item, Group>,
  new_sizes: Map<Group, Int>,
) -> List<Overlap<Group>> {
  proved require every group, size in new_sizes { size == size_of(today, group) }
  claim every it in result {
    it.label == label and is_used(today, it.group) and is_overlap(it, members, today)
  }

  claim every group: Group {
    if members.count(item => today.get(item) == group) >= 1 {
      any it in result { it.group == group }
    }
  }

  groups = members.filter_map(item => today.get(item))
  prove every group: Group {
    groups.count(it => it == group) == members.count(item => today.get(item) == group)
  }

  tally(groups).map((group, shared) => Overlap {
    label,
    group,
    shared,
    old_size: members.size,
    new_size: new_sizes[group],
  })
}

spec fn is_overlap<Item: Key + Owned + Copy, Group: Key + Owned + Copy>(
  overlap: Overlap<Group>,
  members: [Item],
  today: Map<Item, Group>,
) -> Bool {
  overlap.shared == members.count(item => today.get(item) == overlap.group)
    and overlap.shared >= 1
    and overlap.old_size == members.size
    and overlap.new_size == size_of(today, overlap.group)
}

fn may_inherit<Group: Owned>(overlap: Overlap<Group>, options: Options) -> Bool {
  options.old_share.is_met(overlap.shared, overlap.old_size)
    and options.new_share.is_met(overlap.shared, overlap.new_size)
}

// Takes each candidate in turn, unless its label or its group is already spoken for. None of their
// labels may be in `labels` yet.
fn pass_labels<Group: Key + Owned + Copy>(
  edit labels: Map<Group, Label>,
  candidates: [Overlap<Group>],
) {
  proved require is_one_to_one(labels) and every it in candidates { not is_used(labels, it.label) }
  claim is_one_to_one(labels)
  claim every group, label in old labels { labels.get(group) == label }
  claim every group, label in labels {
    (old labels).get(group) == label
      or any it in candidates { it.group == group and it.label == label }
  }

  claim every it in candidates { labels.has(it.group) or is_used(labels, it.label) }

  var passed = Set<Label>()
  for candidate in candidates {
    invariant every group, label in labels { passed.has(label) or (old labels).get(group) == label }
    invariant every label in passed { is_used(labels, label) }

    if labels.has(candidate.group) or passed.has(candidate.label) { continue }
    labels[candidate.group] = candidate.label
    passed.add(candidate.label)
  }
}

fn add_new_labels<Group: Key + Owned + Copy>(
  edit labels: Map<Group, Label>,
  groups: [Group],
  first_unused: Label,
) {
  proved require every j in 0..groups.size {
    every i in 0..j { groups[i] != groups[j] }
  }

  proved require is_one_to_one(labels) and every _, label in labels { label < first_unused }
  claim is_one_to_one(labels)
  claim every index, group in groups {
    labels.get(group) is some(label) and Int(label) == Int(first_unused) + index
  }

  claim every group: Group {
    if groups.has(group) {
      labels.get(group) is some(label) and label >= first_unused
    } else {
      labels.get(group) == (old labels).get(group)
    }
  }

  for index, next in groups {
    invariant every _, label in labels { Int(label) < Int(first_unused) + index }

    invariant every group: Group {
      if groups[..index].has(group) {
        labels.get(group) is some(label) and label >= first_unused
      } else {
        labels.get(group) == (old labels).get(group)
      }
    }

    labels[next] = Label(Int(first_unused) + index)
  }
}
