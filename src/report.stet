// What one run found.
import ./events { Event, find_events }
import ./flows { Flow }
import ./label { Label }
import ./terms {
  has_link, is_in_order, lists_changes, lists_difference, lists_events, really_changed,
}

pub data Move<Item: Owned> { item: Item, from: Label, to: Label }
pub data Member<Item: Owned> { item: Item, label: Label }

// An item that's in none of the four lists has kept its label. Each list is sorted by item.
pub data Report<Item: Owned, Group: Key + Owned> {
  // The lasting label for each of this run's groups.
  labels: Map<Group, Label>,
  events: List<Event>,
  flows: List<Flow>,
  // The items that switched sides.
  moved: List<Move<Item>> = [],
  // The items whose label only changed because their group split, merged or was replaced.
  carried: List<Move<Item>> = [],
  joined: List<Member<Item>> = [],
  left: List<Member<Item>> = [],
}

// Whether the groups are the same as in the last run, apart from their names.
pub fn Report.is_unchanged(self) -> Bool { @flows.all(flow => flow.kind == :stayed) }

// The flows have to be those from `before` to `after`.
pub fn make_report<Item: Key + Ordered + Owned + Copy, Group: Key + Owned>(
  before: Map<Item, Label>,
  after: Map<Item, Label>,
  take labels: Map<Group, Label>,
  take flows: List<Flow>,
) -> Report<Item, Group> {
  claim identical(result.labels, old labels) and result.flows == old flows
  claim really_changed(result.moved, before, after)
    and really_changed(result.carried, before, after)

  claim lists_changes(result.moved, before, after, result.flows, is_linked: false)
  claim lists_changes(result.carried, before, after, result.flows, is_linked: true)
  claim lists_difference(result.joined, after, before)
  claim lists_difference(result.left, before, after)
  claim lists_events(result.events, result.flows)

  (changed, joined) = changes_and_arrivals(before, after)
  (carried, moved) = split_by_link(changed, flows)
  left = departures(before, after)
  Report { labels, events: find_events(flows), flows, moved, carried, joined, left }
}

// Returns the items whose label changed, and those that had none. It finds both in one pass, since
// looking the items up is most of the work.
fn changes_and_arrivals<Item: Key + Ordered + Owned + Copy>(
  before: Map<Item, Label>,
  after: Map<Item, Label>,
) -> (List<Move<Item>>, List<Member<Item>>) {
  claim really_changed(result.0, before, after) and is_in_order(result.0)
  claim every item, to in after {
    if before.get(item) is some(from) and from != to {
      any move in result.0 { move.item == item }
    }
  }

  claim lists_difference(result.1, after, before)

  var changed = List<Move<Item>>(), joined = List<Member<Item>>()
  for item, to in after {
    invariant every move in changed { not _rest.has(move.item) }
    invariant every member in joined { not _rest.has(member.item) }
    invariant really_changed(changed, before, after)
    invariant every member in joined {
      after.get(member.item) == member.label and not before.has(member.item)
    }

    invariant every j in 0..changed.size {
      every i in 0..j { changed[i].item != changed[j].item }
    }

    invariant every j in 0..joined.size {
      every i in 0..j { joined[i].item != joined[j].item }
    }

    invariant every it, label in after {
      if not _rest.has(it) and before.get(it) is some(from) and from != label {
        any move in changed { move.item == it }
      }
    }

    invariant every it, _ in after {
      _rest.has(it) or before.has(it) or any member in joined { member.item == it }
    }

    match before.get(item) {
      none => joined.push(Member { item, label: to })
      some(from) => if from != to { changed.push(Move { item, from, to }) }
    }
  }

  changed.sort_with((a, b) => a.item < b.item)
  joined.sort_with((a, b) => a.item < b.item)
  (changed, joined)
}

// Returns the moves that went along a link, and the others.
fn split_by_link<Item: Key + Ordered + Owned + Copy>(
  take moves: List<Move<Item>>,
  flows: [Flow],
) -> (List<Move<Item>>, List<Move<Item>>) {
  claim result.0 == (old moves).filter(move => has_link(flows, move.from, move.to))
  claim result.1 == (old moves).filter(move => not has_link(flows, move.from, move.to))

  links = Set.of(flows.filter_map(flow => flow.link()))
  prove every from: Label {
    every to: Label { links.has((from, to)) == has_link(flows, from, to) }
  }

  var linked = List<Move<Item>>(), others = List<Move<Item>>()
  for move in take moves {
    if links.has((move.from, move.to)) { linked.push(move) } else { others.push(move) }
  }

  (linked, others)
}

fn departures<Item: Key + Ordered + Owned + Copy>(
  before: Map<Item, Label>,
  after: Map<Item, Label>,
) -> List<Member<Item>> {
  claim lists_difference(result, before, after)

  var left = List<Member<Item>>()
  for item, label in before {
    invariant every member in left { not _rest.has(member.item) }
    invariant every member in left {
      before.get(member.item) == member.label and not after.has(member.item)
    }

    invariant every j in 0..left.size {
      every i in 0..j { left[i].item != left[j].item }
    }

    invariant every it, _ in before {
      _rest.has(it) or after.has(it) or any member in left { member.item == it }
    }

    if not after.has(item) { left.push(Member { item, label }) }
  }

  left.sort_with((a, b) => a.item < b.item)
  left
}
