// Names what happened to the groups.
import ./flows { Flow }
import ./label { Label }

// A label that's on both sides of a split or a merge has carried on. One group can be in several
// events, as when it splits and a part of it merges with another group.
pub type Event =
  // It kept its label, and neither split nor merged. Items may have come and gone.
  | continued(Label)
  | split(from: Label, into: List<Label>)
  | merged(from: List<Label>, into: Label)
  | replaced(from: Label, by: Label)  // One group became another, too different to keep the label.
  | appeared(Label)                   // It comes from no old group.
  | dissolved(Label)                  // It went into no new group.

pub Event is Shown {
  fn text(self) -> Text {
    match self {
      :continued(label) => "{label} continued"
      :split(from, into) => "{from} split into {listed(into)}"
      :merged(from, into) => "{listed(from)} merged into {into}"
      :replaced(from, by) => "{from} was replaced by {by}"
      :appeared(label) => "{label} appeared"
      :dissolved(label) => "{label} dissolved"
    }
  }
}

fn listed(labels: [Label]) -> Text { labels.map(label => "{label}").join(", ") }

// Returns what became of the old groups in the order of their labels, and then the merges and
// appearances in the order of the new labels. The flows have to be in order too.
pub fn find_events(flows: [Flow]) -> List<Event> {
  var children = Map<Label, List<Label>>(), parents = Map<Label, List<Label>>()
  for flow in flows {
    if flow.from is some(from) { _ = children.get_or_insert(from, []) }
    if flow.to is some(to) { _ = parents.get_or_insert(to, []) }
    if flow.link() is some((from, to)) {
      children[from].push(to)
      parents[to].push(from)
    }
  }

  var events = List<Event>()
  for from, into in children {
    match into {
      [] => events.push(:dissolved(from))
      [only] if parents[only].size > 1 => {}  // It's part of a merge, below.
      [only] => events.push(if only == from { :continued(from) } else { :replaced(from, only) })
      else => events.push(:split(from, into))
    }
  }

  for into in parents.keys().sorted() {
    match parents[into] {
      [] => events.push(:appeared(into))
      [_] => {}  // It's in its parent's event, above.
      else => events.push(:merged(parents[into], into))
    }
  }

  events
}
