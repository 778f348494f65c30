// The terms that the claims are written in. The package's code uses none of them.
import ./label { Label }
import ./options { Options }

// How many items are in this group, or have this label.
pub spec fn size_of<Item: Key + Owned + Copy, Name: Key + Owned + Copy>(
  names: Map<Item, Name>,
  name: Name,
) -> Int {
  names.entry_list().count(entry => entry.value == name)
}

// Whether anything is in this group, or has this label.
pub spec fn is_used<Item: Key + Owned + Copy, Name: Key + Owned + Copy>(
  names: Map<Item, Name>,
  name: Name,
) -> Bool {
  any _, it in names { it == name }
}

// How many of this group's members had this label before.
pub spec fn shared_by<Item: Key + Owned + Copy, Group: Key + Owned + Copy>(
  before: Map<Item, Label>,
  today: Map<Item, Group>,
  label: Label,
  group: Group,
) -> Int {
  today.entry_list().count(entry => entry.value == group and before.get(entry.key) == label)
}

// Whether the group has a member that had the label, and the required shares of them.
pub spec fn qualifies<Item: Key + Owned + Copy, Group: Key + Owned + Copy>(
  before: Map<Item, Label>,
  today: Map<Item, Group>,
  label: Label,
  group: Group,
  options: Options,
) -> Bool {
  shared = shared_by(before, today, label, group)
  shared >= 1
    and shared * options.old_share.whole >= size_of(before, label) * options.old_share.part
    and shared * options.new_share.whole >= size_of(today, group) * options.new_share.part
}

// Whether no two groups have the same label.
pub spec fn is_one_to_one<Group: Key + Owned + Copy>(labels: Map<Group, Label>) -> Bool {
  every a, label in labels {
    every b, other in labels { a == b or label != other }
  }
}
