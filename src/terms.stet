// The terms that the claims are written in. The package's code uses none of them.
import ./flows { Flow }
import ./label { Label }
import ./options { Options }
import ./report { Move }

// How many items are in this group, or have this label.
pub spec fn size_of<Item: Key + Owned + Copy, Name: Key + Owned + Copy>(
  names: Map<Item, Name>,
  name: Name,
) -> Int {
  names.entry_list().count(entry => entry.value == name)
}

// Whether anything is in this group, or has this label.
pub spec fn is_used<Item: Key + Owned + Copy, Name: Key + Owned + Copy>(
  names: Map<Item, Name>,
  name: Name,
) -> Bool {
  any _, it in names { it == name }
}

// How many of this group's members had this label before.
pub spec fn shared_by<Item: Key + Owned + Copy, Group: Key + Owned + Copy>(
  before: Map<Item, Label>,
  today: Map<Item, Group>,
  label: Label,
  group: Group,
) -> Int {
  today.entry_list().count(entry => entry.value == group and before.get(entry.key) == label)
}

// Whether the group has a member that had the label, and the required shares of them.
pub spec fn qualifies<Item: Key + Owned + Copy, Group: Key + Owned + Copy>(
  before: Map<Item, Label>,
  today: Map<Item, Group>,
  label: Label,
  group: Group,
  options: Options,
) -> Bool {
  shared = shared_by(before, today, label, group)
  shared >= 1
    and shared * options.old_share.whole >= size_of(before, label) * options.old_share.part
    and shared * options.new_share.whole >= size_of(today, group) * options.new_share.part
}

// Whether no two groups have the same label.
pub spec fn is_one_to_one<Group: Key + Owned + Copy>(labels: Map<Group, Label>) -> Bool {
  every a, label in labels {
    every b, other in labels { a == b or label != other }
  }
}

// How many items had the label `from` and now have the label `to`, where none means absent.
pub spec fn items_between<Item: Key + Owned + Copy>(
  before: Map<Item, Label>,
  after: Map<Item, Label>,
  from: Label?,
  to: Label?,
) -> Int {
  if to is none {
    before.entry_list().count(entry => entry.value == from and not after.has(entry.key))
  } else {
    after.entry_list().count(entry => entry.value == to and before.get(entry.key) == from)
  }
}

// Whether each item of either run belongs to exactly one flow, and each flow's size is the number
// of items that belong to it.
pub spec fn accounts_for<Item: Key + Owned + Copy>(
  flows: [Flow],
  before: Map<Item, Label>,
  after: Map<Item, Label>,
) -> Bool {
  (every flow in flows {
    flow.size >= 1 and flow.size == items_between(before, after, flow.from, flow.to)
  })
    and (every item: Item {
      if before.has(item) or after.has(item) {
        any flow in flows { flow.from == before.get(item) and flow.to == after.get(item) }
      }
    })
    and every j in 0..flows.size {
      every i in 0..j { flows[i].from != flows[j].from or flows[i].to != flows[j].to }
    }
}

// Whether each of these items had the one label, and now has the other, which is different.
pub spec fn really_changed<Item: Key + Owned + Copy>(
  moves: [Move<Item>],
  before: Map<Item, Label>,
  after: Map<Item, Label>,
) -> Bool {
  every move in moves {
    before.get(move.item) == move.from and after.get(move.item) == move.to and move.from != move.to
  }
}
