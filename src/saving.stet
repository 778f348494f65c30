// How a Tracker is written, in JSON or in bytes.
part of tracker

// The count and each label's number are written out, so that a file that has lost an entry is
// refused. Otherwise its labels would shift, or be given out again.
pub data Saved<Item: Owned> {
  run_count: Size,
  label_count: Int,
  labels: List<SavedLabel<Item>>,
  links: List<Link>,
}

pub Saved<Item: Owned + Json> is Json { is_saved = true }
pub Saved<Item: Owned + Bytes<For>> is Bytes

pub data SavedLabel<Item: Owned> {
  label: Label,
  first_run: Int,
  retired_in: Int?,
  members: List<Item>,
}

pub Tracker<Item: Key + Ordered + Owned + Copy> is StandIn {
  fn stand_in(self) -> Saved<Item> {
    var labels = List<SavedLabel<Item>>(), links = List<Link>()
    for index, life in @lineage.lives {
      Life { first_run, retired_in, .. } = life
      labels.push(SavedLabel { label: Label(index + 1), first_run, retired_in, members: [] })
      links.extend(life.children)
    }

    for item, label in @labels { labels[Int(label) - 1].members.push(item) }
    links.sort_by_int(link => link.run)
    Saved { run_count: @lineage.run_count, label_count: labels.size, labels, links }
  }

  rejection = "must be a tracker whose labels, members and links agree"

  fn from_stand_in(take saved: Saved<Item>) -> Tracker<Item>? {
    if saved.label_count != saved.labels.size { return none }
    var labels = Map<Item, Label>(), lives = List<Life>()
    for index, entry in saved.labels {
      invariant lives.size == index
        and every life in lives { life.parents.is_empty() and life.children.is_empty() }
      invariant every _, label in labels { 1 <= Int(label) <= index }
      invariant every at, life in lives {
        (life.retired_in is none) == is_used(labels, Label(at + 1))
      }

      if Int(entry.label) != index + 1 { return none }
      if entry.members.is_empty() != (entry.retired_in is not none) { return none }
      lives.push(Life { first_run: entry.first_run, retired_in: entry.retired_in })
      if not add_members(edit labels, entry.members, entry.label) { return none }
    }

    lineage = try Lineage.restore(saved.run_count, lives, saved.links)

    // The items that the last run carried to a label can't have gone anywhere since.
    for index, life in lineage.lives {
      carried =
        life.parents.sum(link => if link.run == saved.run_count { i128(link.size) } else { 0 })
      if carried > saved.labels[index].members.size { return none }
    }

    Tracker { labels, lineage }
  }
}

// Gives each of the items this label. Returns false if one of them has a label already.
fn add_members<Item: Key + Owned + Copy>(
  edit labels: Map<Item, Label>,
  members: [Item],
  label: Label,
) -> Bool {
  claim if result {
    (every item in members { not (old labels).has(item) and labels.get(item) == label })
      and every item: Item {
        members.has(item) or labels.get(item) == (old labels).get(item)
      }
  }

  for at, next in members {
    invariant every item in members[..at] {
      not (old labels).has(item) and labels.get(item) == label
    }

    invariant every item: Item {
      members[..at].has(item) or labels.get(item) == (old labels).get(item)
    }

    if labels.put(next, label) is not none { return false }
  }

  true
}
