// What one run found.
import ./events { Event, find_events }
import ./flows { Flow }
import ./label { Label }
import ./terms { really_changed }

pub data Move<Item: Owned> { item: Item, from: Label, to: Label }
pub data Member<Item: Owned> { item: Item, label: Label }

// An item that's in none of the four lists has kept its label. Each list is sorted by item.
pub data Report<Item: Owned, Group: Key + Owned> {
  // The lasting label for each of this run's groups.
  labels: Map<Group, Label>,
  events: List<Event>,
  flows: List<Flow>,
  // The items that switched sides.
  moved: List<Move<Item>> = [],
  // The items whose label only changed because their group split, merged or was replaced.
  carried: List<Move<Item>> = [],
  joined: List<Member<Item>> = [],
  left: List<Member<Item>> = [],
}

// Whether the groups are the same as in the last run, apart from their names.
pub fn Report.is_unchanged(self) -> Bool { @flows.all(flow => flow.kind == :stayed) }

// The flows have to be those from `before` to `after`.
pub fn make_report<Item: Key + Ordered + Owned + Copy, Group: Key + Owned>(
  before: Map<Item, Label>,
  after: Map<Item, Label>,
  take labels: Map<Group, Label>,
  take flows: List<Flow>,
) -> Report<Item, Group> {
  claim identical(result.labels, old labels) and result.flows == old flows
  claim really_changed(result.moved, before, after)
    and really_changed(result.carried, before, after)

  links = Set.of(flows.filter_map(flow => flow.link()))
  var report = Report<Item, Group> { labels, events: find_events(flows), flows }
  for item, to in after {
    // Stating these makes the proof several times quicker.
    invariant really_changed(report.moved, before, after)
    invariant really_changed(report.carried, before, after)

    match before.get(item) {
      none => report.joined.push(Member { item, label: to })
      some(from) if from == to => {}
      some(from) if links.has((from, to)) => report.carried.push(Move { item, from, to })
      some(from) => report.moved.push(Move { item, from, to })
    }
  }

  for item, label in before {
    if not after.has(item) { report.left.push(Member { item, label }) }
  }

  report.moved.sort_with((a, b) => a.item < b.item)
  report.carried.sort_with((a, b) => a.item < b.item)
  report.joined.sort_with((a, b) => a.item < b.item)
  report.left.sort_with((a, b) => a.item < b.item)
  report
}
