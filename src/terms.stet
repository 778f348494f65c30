// The terms that the claims are written in. The package's code uses none of them.
import ./events { Event }
import ./flows { Flow }
import ./label { Label }
import ./options { Options, Share }
import ./report { Member, Move }

// How many items are in this group, or have this label.
pub spec fn size_of<Item: Key + Owned + Copy, Name: Key + Owned + Copy>(
  names: Map<Item, Name>,
  name: Name,
) -> Int {
  names.entry_list().count(entry => entry.value == name)
}

// Whether anything is in this group, or has this label.
pub spec fn is_used<Item: Key + Owned + Copy, Name: Key + Owned + Copy>(
  names: Map<Item, Name>,
  name: Name,
) -> Bool {
  any _, it in names { it == name }
}

// How many of this group's members had this label before.
pub spec fn shared_by<Item: Key + Owned + Copy, Group: Key + Owned + Copy>(
  before: Map<Item, Label>,
  today: Map<Item, Group>,
  label: Label,
  group: Group,
) -> Int {
  today.entry_list().count(entry => entry.value == group and before.get(entry.key) == label)
}

// Whether the group has a member that had the label, and the required shares of them.
pub spec fn qualifies<Item: Key + Owned + Copy, Group: Key + Owned + Copy>(
  before: Map<Item, Label>,
  today: Map<Item, Group>,
  label: Label,
  group: Group,
  options: Options,
) -> Bool {
  shared = shared_by(before, today, label, group)
  shared >= 1
    and shared * options.old_share.whole >= size_of(before, label) * options.old_share.part
    and shared * options.new_share.whole >= size_of(today, group) * options.new_share.part
}

// The same, for a resting label's last members. They all count, wherever they are today.
pub spec fn qualifies_again<Item: Key + Owned + Copy, Group: Key + Owned + Copy>(
  members: [Item],
  today: Map<Item, Group>,
  group: Group,
  options: Options,
) -> Bool {
  shared = members.count(item => today.get(item) == group)
  shared >= 1
    and shared * options.old_share.whole >= members.size * options.old_share.part
    and shared * options.new_share.whole >= size_of(today, group) * options.new_share.part
}

// Whether each group that qualifies for a label of the last run has one of those, unless another
// group took that label.
pub spec fn passes_if_free<Item: Key + Owned + Copy, Group: Key + Owned + Copy>(
  labels: Map<Group, Label>,
  before: Map<Item, Label>,
  today: Map<Item, Group>,
  options: Options,
) -> Bool {
  every item, group in today {
    if before.get(item) is some(label) and qualifies(before, today, label, group, options) {
      labels.get(group) is some(given) and (is_used(before, given) or is_used(labels, label))
    }
  }
}

// Whether these are just the items that have this label, once each.
pub spec fn are_members<Item: Key + Owned + Copy>(
  members: [Item],
  labels: Map<Item, Label>,
  label: Label,
) -> Bool {
  members.all_distinct(item => item)
    and (every item in members { labels.get(item) == label })
    and every item, it in labels { it != label or members.has(item) }
}

// Whether the labels are in order, and none is repeated.
pub spec fn is_rising(labels: [Label]) -> Bool {
  every j in 0..labels.size {
    every i in 0..j { labels[i] < labels[j] }
  }
}

// Whether no two groups have the same label.
pub spec fn is_one_to_one<Group: Key + Owned + Copy>(labels: Map<Group, Label>) -> Bool {
  every a, label in labels {
    every b, other in labels { a == b or label != other }
  }
}

// How many items had the label `from` and now have the label `to`, where none means absent.
pub spec fn items_between<Item: Key + Owned + Copy>(
  before: Map<Item, Label>,
  after: Map<Item, Label>,
  from: Label?,
  to: Label?,
) -> Int {
  if to is none {
    before.entry_list().count(entry => entry.value == from and not after.has(entry.key))
  } else {
    after.entry_list().count(entry => entry.value == to and before.get(entry.key) == from)
  }
}

// Whether each item of either run belongs to exactly one flow, and each flow's size is the number
// of items that belong to it.
pub spec fn accounts_for<Item: Key + Owned + Copy>(
  flows: [Flow],
  before: Map<Item, Label>,
  after: Map<Item, Label>,
) -> Bool {
  (every flow in flows {
    flow.size >= 1 and flow.size == items_between(before, after, flow.from, flow.to)
  })
    and (every item: Item {
      if before.has(item) or after.has(item) {
        any flow in flows { flow.from == before.get(item) and flow.to == after.get(item) }
      }
    })
    and has_distinct_routes(flows)
}

// Whether no two flows have the same two sides.
pub spec fn has_distinct_routes(flows: [Flow]) -> Bool {
  every j in 0..flows.size {
    every i in 0..j { flows[i].from != flows[j].from or flows[i].to != flows[j].to }
  }
}

// How many of the items that have this label in one run are in the other run too.
pub spec fn size_in_both<Item: Key + Owned + Copy>(
  one: Map<Item, Label>,
  other: Map<Item, Label>,
  label: Label,
) -> Int {
  one.entry_list().count(entry => entry.value == label and other.has(entry.key))
}

pub spec fn reaches(share: Share, count: Int, size: Int) -> Bool {
  opaque
  count * share.whole >= size * share.part
}

// README.md's rule for a link between two different labels that share an item.
pub spec fn go_as_a_group<Item: Key + Owned + Copy>(
  before: Map<Item, Label>,
  after: Map<Item, Label>,
  from: Label,
  to: Label,
  options: Options,
) -> Bool {
  count = items_between(before, after, from, to)
  (is_ended, is_new) = (not is_used(after, from), not is_used(before, to))
  (old_size, new_size) = (size_in_both(before, after, from), size_in_both(after, before, to))
  is_enough = count >= options.least_link_size or count >= old_size or count >= new_size
  (is_enough and is_ended and reaches(options.link_share, count, old_size))
    or (is_enough and is_new and reaches(options.link_share, count, new_size))
    or (is_ended
      and is_new
      and reaches(options.old_share, count, old_size)
      and reaches(options.new_share, count, new_size))
}

// Whether the flow is of the kind that its two sides call for.
pub spec fn has_right_kind<Item: Key + Owned + Copy>(
  flow: Flow,
  before: Map<Item, Label>,
  after: Map<Item, Label>,
  options: Options,
) -> Bool {
  from = flow.from else return flow.kind == :joined
  to = flow.to else return flow.kind == :left
  if from == to { return flow.kind == :stayed }
  if go_as_a_group(before, after, from, to, options) {
    flow.kind == :carried
  } else {
    flow.kind == :moved
  }
}

// Whether each of these items had the one label, and now has the other, which is different.
pub spec fn really_changed<Item: Key + Owned + Copy>(
  moves: [Move<Item>],
  before: Map<Item, Label>,
  after: Map<Item, Label>,
) -> Bool {
  every move in moves {
    before.get(move.item) == move.from and after.get(move.item) == move.to and move.from != move.to
  }
}

// Whether a flow links the two labels, which may be the same one.
pub spec fn has_link(flows: [Flow], from: Label, to: Label) -> Bool {
  any flow in flows {
    flow.from == from and flow.to == to and flow.kind is :stayed | :carried
  }
}

// Whether these are all the items that changed label along a link, or else all that did so without
// one. Each is there once, in order.
pub spec fn lists_changes<Item: Key + Ordered + Owned + Copy>(
  moves: [Move<Item>],
  before: Map<Item, Label>,
  after: Map<Item, Label>,
  flows: [Flow],
  is_linked: Bool,
) -> Bool {
  (every move in moves { has_link(flows, move.from, move.to) == is_linked })
    and (every item, to in after {
      if before.get(item) is some(from) and from != to and has_link(flows, from, to) == is_linked {
        any move in moves { move.item == item }
      }
    })
    and is_in_order(moves)
}

pub spec fn is_in_order<Item: Key + Ordered + Owned + Copy>(moves: [Move<Item>]) -> Bool {
  every j in 0..moves.size {
    every i in 0..j { moves[i].item < moves[j].item }
  }
}

// Whether these are just the items that are in one run and not the other, with their labels. Each
// is there once, in order.
pub spec fn lists_difference<Item: Key + Ordered + Owned + Copy>(
  members: [Member<Item>],
  one: Map<Item, Label>,
  other: Map<Item, Label>,
) -> Bool {
  (every member in members {
    one.get(member.item) == member.label and not other.has(member.item)
  })
    and (every item, _ in one {
      other.has(item) or any member in members { member.item == item }
    })
    and every j in 0..members.size {
      every i in 0..j { members[i].item < members[j].item }
    }
}

// The labels that an old one is linked to, which include itself if it carries on.
pub spec fn children_of(flows: [Flow], label: Label) -> [Label] {
  flows
    .filter(flow => flow.from == label and flow.to is not none and flow.kind is :stayed | :carried)
    .map(flow => flow.to else label)
}

// The labels that are linked to a new one.
pub spec fn parents_of(flows: [Flow], label: Label) -> [Label] {
  flows
    .filter(flow => flow.to == label and flow.from is not none and flow.kind is :stayed | :carried)
    .map(flow => flow.from else label)
}

// README.md's rule for each event.
pub spec fn happened(event: Event, flows: [Flow]) -> Bool {
  match event {
    :continued(label) => children_of(flows, label) == [label] and parents_of(flows, label).size <= 1
    :replaced(from, by) =>
      from != by and children_of(flows, from) == [by] and parents_of(flows, by).size <= 1
    :split(from, into) => into == children_of(flows, from) and into.size > 1
    :merged(from, into) => from == parents_of(flows, into) and from.size > 1
    :appeared(label) => flows.any(flow => flow.to == label) and parents_of(flows, label).size == 0
    :dissolved(label) =>
      flows.any(flow => flow.from == label) and children_of(flows, label).size == 0
  }
}

// Whether these are just the events that happened, once each.
pub spec fn lists_events(events: [Event], flows: [Flow]) -> Bool {
  (every event: Event { events.has(event) == happened(event, flows) })
    and every j in 0..events.size {
      every i in 0..j { events[i] != events[j] }
    }
}

// How many items the flows bring to this label.
pub spec fn inflow(flows: [Flow], label: Label) -> Int {
  flows.sum(flow => if flow.to == label { flow.size } else { 0 })
}

// How many items the flows take from this label to any label.
pub spec fn outflow(flows: [Flow], label: Label) -> Int {
  flows.sum(flow => if flow.from == label and flow.to is not none { flow.size } else { 0 })
}
