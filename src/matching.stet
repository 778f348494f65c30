// Decides which new group, if any, each old label passes to.
import ./label { Label, label_of }
import ./options { Options }
import ./tally { tally }

// An old group and a new one that have members in common.
data Overlap<Group: Owned> { label: Label, group: Group, shared: Int, old_size: Int, new_size: Int }

// Returns a label for each of today's groups. One that inherits none gets an unused label, counting
// up from `first_unused`.
pub fn choose_labels<Item: Key + Ordered + Owned + Copy, Group: Key + Owned + Copy>(
  before: Map<Item, Label>,
  today: Map<Item, Group>,
  first_unused: Label,
  options: Options,
) -> Map<Group, Label> {
  least = least_members(today)
  var candidates = overlaps(before, today).filter(overlap => may_inherit(overlap, options))

  // The most shared members win, then the fewest unshared ones, and then the oldest label. The last
  // tie goes by the members themselves, since the groups' names and order are arbitrary.
  candidates.sort_by(it => (-it.shared, it.old_size + it.new_size, it.label, least[it.group]))
  var labels = pass_labels(candidates)

  var unlabeled = least.keys().filter(group => not labels.has(group))
  unlabeled.sort_by(group => least[group])
  for index, group in unlabeled { labels[group] = Label(Int(first_unused) + index) }
  labels
}

fn least_members<Item: Key + Ordered + Owned + Copy, Group: Key + Owned + Copy>(
  today: Map<Item, Group>,
) -> Map<Group, Item> {
  var least = Map<Group, Item>()
  for item, group in today {
    edit so_far = least.get_or_insert_by(group, () => item)
    if item < so_far { so_far = item }
  }

  least
}

fn overlaps<Item: Key + Owned + Copy, Group: Key + Owned + Copy>(
  before: Map<Item, Label>,
  today: Map<Item, Group>,
) -> List<Overlap<Group>> {
  old_sizes = tally(before.values())
  new_sizes = tally(today.values())
  var found = List<Overlap<Group>>()
  for (earlier, group), shared in tally(
    today.map((item, group) => (label_of(before, item), group))
  ) {
    label = earlier else continue
    found.push(Overlap {
      label,
      group,
      shared,
      old_size: old_sizes[label],
      new_size: new_sizes[group],
    })
  }

  found
}

fn may_inherit<Group: Owned>(overlap: Overlap<Group>, options: Options) -> Bool {
  options.old_share.is_met(overlap.shared, overlap.old_size)
    and options.new_share.is_met(overlap.shared, overlap.new_size)
}

// Takes each candidate in turn, unless its label or its group is already spoken for.
fn pass_labels<Group: Key + Owned + Copy>(candidates: [Overlap<Group>]) -> Map<Group, Label> {
  var labels = Map<Group, Label>(), passed = Set<Label>()
  for candidate in candidates {
    if labels.has(candidate.group) or passed.has(candidate.label) { continue }
    labels[candidate.group] = candidate.label
    passed.add(candidate.label)
  }

  labels
}
