// Names what happened to the groups.
import ./flows { Flow }
import ./label { Label }
import ./terms { children_of, happened, lists_events, parents_of }

// A label that's on both sides of a split or a merge has carried on. One group can be in several
// events, as when it splits and a part of it merges with another group. A label that begins to
// rest counts as ended, and one that returns as new.
pub type Event =
  // It kept its label, and neither split nor merged. Items may have come and gone.
  | continued(Label)
  | split(from: Label, into: List<Label>)
  | merged(from: List<Label>, into: Label)
  | replaced(from: Label, by: Label)  // One group became another, too different to keep the label.
  | appeared(Label)                   // It comes from no old group.
  | dissolved(Label)                  // It went into no new group.

pub Event is Shown {
  fn text(self) -> Text {
    match self {
      :continued(label) => "{label} continued"
      :split(from, into) => "{from} split into {listed(into)}"
      :merged(from, into) => "{listed(from)} merged into {into}"
      :replaced(from, by) => "{from} was replaced by {by}"
      :appeared(label) => "{label} appeared"
      :dissolved(label) => "{label} dissolved"
    }
  }
}

fn listed(labels: [Label]) -> Text { labels.map(label => "{label}").join(", ") }

// Returns what became of the old groups in the order of their labels, and then the merges and
// appearances in the order of the new labels. The flows have to be in order too.
pub fn find_events(flows: [Flow]) -> List<Event> {
  claim lists_events(result, flows)

  (children, parents) = find_relatives(flows)
  var events = List<Event>()
  for from, into in children {
    invariant every event: Event {
      events.has(event)
        == (happened(event, flows) and old_label(event) is some(label) and not _rest.has(label))
    }

    invariant every j in 0..events.size {
      every i in 0..j { events[i] != events[j] }
    }

    spec earlier = events
    if fate_of(from, into, parents) is some(event) { events.push(event) }
    prove every event: Event {
      events.has(event)
        == (earlier.has(event) or (happened(event, flows) and old_label(event) == from))
    } by {
      fate_happened(event, from, into, parents, flows)
    }
  }

  labels = parents.keys().sorted()
  prove every j in 0..labels.size {
    every i in 0..j { labels[i] != labels[j] }
  }

  for at, into in labels {
    invariant every event: Event {
      events.has(event)
        == (happened(event, flows)
          and if new_label(event) is some(label) { labels[..at].has(label) } else { true })
    }

    invariant every j in 0..events.size {
      every i in 0..j { events[i] != events[j] }
    }

    match parents[into] {
      [] => events.push(:appeared(into))
      [_] => {}  // It's in its parent's event, above.
      else => events.push(:merged(parents[into], into))
    }
  }

  events
}

// For each label of a run, those of the other run that it's linked to.
type Relatives = Map<Label, List<Label>>

// Returns the old labels' children and the new labels' parents.
fn find_relatives(flows: [Flow]) -> (Relatives, Relatives) {
  claim are_children(result.0, flows) and are_parents(result.1, flows)

  var children = Relatives(), parents = Relatives()
  for at, flow in flows {
    invariant are_children(children, flows[..at])
    invariant are_parents(parents, flows[..at])

    if flow.from is some(from) { _ = children.get_or_insert(from, []) }
    if flow.to is some(to) { _ = parents.get_or_insert(to, []) }
    if flow.link() is some((from, to)) {
      children[from].push(to)
      parents[to].push(from)
    }
  }

  (children, parents)
}

spec fn are_children(children: Relatives, flows: [Flow]) -> Bool {
  every label: Label {
    children.has(label) == flows.any(flow => flow.from == label)
      and (children.get(label) else []) == children_of(flows, label)
  }
}

spec fn are_parents(parents: Relatives, flows: [Flow]) -> Bool {
  every label: Label {
    parents.has(label) == flows.any(flow => flow.to == label)
      and (parents.get(label) else []) == parents_of(flows, label)
  }
}

// What became of an old group. It's none if the group only merged, which is the new group's event.
fn fate_of(from: Label, into: List<Label>, parents: Relatives) -> Event? {
  match into {
    [] => :dissolved(from)
    [only] if parents[only].size > 1 => none
    [only] => if only == from { :continued(from) } else { :replaced(from, only) }
    else => :split(from, into)
  }
}

// Each event is about one old label, or else one new one.
spec fn old_label(event: Event) -> Label? {
  match event {
    :continued(label) | :dissolved(label) | :split(label, _) | :replaced(label, _) => label
    :merged(_, _) | :appeared(_) => none
  }
}

spec fn new_label(event: Event) -> Label? {
  if event is :merged(_, label) | :appeared(label) { label } else { none }
}

proof fn fate_happened(
  event: Event,
  from: Label,
  into: List<Label>,
  parents: Relatives,
  flows: [Flow],
) {
  require are_parents(parents, flows),
    into == children_of(flows, from),
    flows.any(flow => flow.from == from)
  claim (fate_of(from, into, parents) == event)
    == (happened(event, flows) and old_label(event) == from)
}
