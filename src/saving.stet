// How a Tracker is written, in JSON or in bytes.
part of tracker

// The count and each label's number are written out, so that a file that has lost an entry is
// refused. Otherwise its labels would shift, or be given out again.
pub data Saved<Item: Owned> {
  run_count: Size,
  label_count: Int,
  labels: List<SavedLabel<Item>>,
  links: List<Link>,
}

pub Saved<Item: Owned + Json> is Json { is_saved = true }
pub Saved<Item: Owned + Bytes<For>> is Bytes

pub data SavedLabel<Item: Owned> {
  label: Label,
  first_run: Int,
  retired_in: Int?,
  members: List<Item>,
}

pub Tracker<Item: Key + Ordered + Owned + Copy> is StandIn {
  fn stand_in(self) -> Saved<Item> {
    var labels = List<SavedLabel<Item>>(), links = List<Link>()
    for index, life in @lineage.lives {
      Life { first_run, retired_in, .. } = life
      labels.push(SavedLabel { label: Label(index + 1), first_run, retired_in, members: [] })
      links.extend(life.children)
    }

    for item, label in @labels { labels[Int(label) - 1].members.push(item) }
    links.sort_by_int(link => link.run)
    Saved { run_count: @lineage.run_count, label_count: labels.size, labels, links }
  }

  rejection = "must be a tracker whose labels, members and links agree"

  fn from_stand_in(take saved: Saved<Item>) -> Tracker<Item>? {
    if saved.label_count != saved.labels.size { return none }
    var labels = Map<Item, Label>(), lives = List<Life>()
    for index, entry in saved.labels {
      if Int(entry.label) != index + 1 { return none }
      if entry.members.is_empty() != (entry.retired_in is not none) { return none }
      lives.push(Life { first_run: entry.first_run, retired_in: entry.retired_in })
      for item in entry.members {
        if labels.put(item, entry.label) is not none { return none }
      }
    }

    lineage = try Lineage.restore(saved.run_count, lives, saved.links)

    // The items that the last run carried to a label can't have gone anywhere since.
    for index, life in lineage.lives {
      carried =
        life.parents.sum(link => if link.run == saved.run_count { i128(link.size) } else { 0 })
      if carried > saved.labels[index].members.size { return none }
    }

    Tracker { labels, lineage }
  }
}
