// What one run found.
import ./events { Event, find_events }
import ./flows { Flow }
import ./label { Label }
import ./terms {
  has_link, is_in_order, lists_changes, lists_difference, lists_events, really_changed,
}

pub data Move<Item: Owned> { item: Item, from: Label, to: Label }
pub data Member<Item: Owned> { item: Item, label: Label }

// An item that's in none of the four lists of items has kept its label. Each is sorted by item.
pub data Report<Item: Owned, Group: Key + Owned> {
  // The lasting label for each of this run's groups.
  labels: Map<Group, Label>,
  events: List<Event>,
  flows: List<Flow>,
  // The items that switched sides.
  moved: List<Move<Item>> = [],
  // The items whose label only changed because their group split, merged or was replaced.
  carried: List<Move<Item>> = [],
  joined: List<Member<Item>> = [],
  left: List<Member<Item>> = [],
  // The labels whose status this run changed, in order. One that lost its group and was retired at
  // once never began to rest.
  began_resting: List<Label> = [],
  returned: List<Label> = [],
  retired: List<Label> = [],
}

// The labels whose status a run changed, as its Report lists them.
pub data Turnover { began_resting: List<Label>, returned: List<Label>, retired: List<Label> }

// Whether the groups are the same as in the last run, apart from their names. A rest may still have
// run out.
pub fn Report.is_unchanged(self) -> Bool { @flows.all(flow => flow.kind == :stayed) }

// The flows have to be those from `before` to `after`.
pub fn make_report<Item: Key + Ordered + Owned + Copy, Group: Key + Owned>(
  before: Map<Item, Label>,
  after: Map<Item, Label>,
  take labels: Map<Group, Label>,
  take flows: List<Flow>,
  take turnover: Turnover,
) -> Report<Item, Group> {
  claim identical(result.labels, old labels) and result.flows == old flows
  claim result.began_resting == old turnover.began_resting
    and result.returned == old turnover.returned
    and result.retired == old turnover.retired

  claim really_changed(result.moved, before, after)
    and really_changed(result.carried, before, after)

  claim lists_changes(result.moved, before, after, result.flows, is_linked: false)
  claim lists_changes(result.carried, before, after, result.flows, is_linked: true)
  claim lists_difference(result.joined, after, before)
  claim lists_difference(result.left, before, after)
  claim lists_events(result.events, result.flows)

  // This comes first, so that its maps are freed before the lists grow.
  events = find_events(flows)
  (moved, carried, joined) = changes_and_arrivals(before, after, flows)
  left = members_that_left(before, after)
  Turnover { began_resting, returned, retired } = take turnover
  Report { labels, events, flows, moved, carried, joined, left, began_resting, returned, retired }
}

// Returns the items that moved, were carried and joined. It finds them all in one pass, since
// looking the items up is most of the work.
fn changes_and_arrivals<Item: Key + Ordered + Owned + Copy>(
  before: Map<Item, Label>,
  after: Map<Item, Label>,
  flows: [Flow],
) -> (List<Move<Item>>, List<Move<Item>>, List<Member<Item>>) {
  claim really_changed(result.0, before, after) and really_changed(result.1, before, after)
  claim lists_changes(result.0, before, after, flows, is_linked: false)
  claim lists_changes(result.1, before, after, flows, is_linked: true)
  claim lists_difference(result.2, after, before)

  links = Set.of(flows.filter_map(flow => flow.link()))
  prove every from: Label {
    every to: Label { links.has((from, to)) == has_link(flows, from, to) }
  }

  var moved = List<Move<Item>>(), carried = List<Move<Item>>(), joined = List<Member<Item>>()
  for item, to in after {
    invariant really_changed(moved, before, after) and has_distinct_items(moved)
    invariant really_changed(carried, before, after) and has_distinct_items(carried)
    invariant every move in moved {
      not _rest.has(move.item) and not links.has((move.from, move.to))
    }

    invariant every move in carried { not _rest.has(move.item) and links.has((move.from, move.to)) }
    invariant every it, label in after {
      if not _rest.has(it) and before.get(it) is some(from) and from != label {
        if links.has((from, label)) {
          any move in carried { move.item == it }
        } else {
          any move in moved { move.item == it }
        }
      }
    }

    invariant every member in joined {
      not _rest.has(member.item)
        and after.get(member.item) == member.label
        and not before.has(member.item)
    }

    invariant every j in 0..joined.size {
      every i in 0..j { joined[i].item != joined[j].item }
    }

    invariant every it, _ in after {
      _rest.has(it) or before.has(it) or any member in joined { member.item == it }
    }

    match before.get(item) {
      none => joined.push(Member { item, label: to })
      some(from) if from == to => {}
      some(from) if links.has((from, to)) => carried.push(Move { item, from, to })
      some(from) => moved.push(Move { item, from, to })
    }
  }

  sort_moves(edit moved)
  sort_moves(edit carried)
  joined.sort_with((a, b) => a.item < b.item)
  (moved, carried, joined)
}

spec fn has_distinct_items<Item: Key + Owned + Copy>(moves: [Move<Item>]) -> Bool {
  every j in 0..moves.size {
    every i in 0..j { moves[i].item != moves[j].item }
  }
}

fn sort_moves<Item: Key + Ordered + Owned + Copy>(edit moves: List<Move<Item>>) {
  proved require has_distinct_items(moves)
  claim is_in_order(moves)
  claim (every move in moves { (old moves).has(move) })
    and every move in old moves { moves.has(move) }

  moves.sort_with((a, b) => a.item < b.item)
}

fn members_that_left<Item: Key + Ordered + Owned + Copy>(
  before: Map<Item, Label>,
  after: Map<Item, Label>,
) -> List<Member<Item>> {
  claim lists_difference(result, before, after)

  var left = List<Member<Item>>()
  for item, label in before {
    invariant every member in left { not _rest.has(member.item) }
    invariant every member in left {
      before.get(member.item) == member.label and not after.has(member.item)
    }

    invariant every j in 0..left.size {
      every i in 0..j { left[i].item != left[j].item }
    }

    invariant every it, _ in before {
      _rest.has(it) or after.has(it) or any member in left { member.item == it }
    }

    if not after.has(item) { left.push(Member { item, label }) }
  }

  left.sort_with((a, b) => a.item < b.item)
  left
}
