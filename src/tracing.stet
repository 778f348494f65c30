// Follows a label through the lineage, to those that it came from or went into.
part of tracker

pub data UnknownLabel { label: Label }

pub UnknownLabel is Shown {
  fn text(self) -> Text { "label {@label} was never given out" }
}

// The other labels that this one comes from, through any number of runs, oldest first.
pub fn Lineage.ancestors(self, label: Label) -> List<Label> fails UnknownLabel {
  @follow(label, :back, Int.max_value())
}

// The other labels that come from this one, as it was in `as_of_run`, oldest first.
pub fn Lineage.descendants(self, label: Label, as_of_run: Int = 0) -> List<Label>
    fails UnknownLabel {
  @follow(label, :forward, as_of_run)
}

// Where a group is now: the label and its descendants, without those that are resting or retired.
pub fn Lineage.successors(self, label: Label, as_of_run: Int = 0) -> List<Label>
    fails UnknownLabel {
  (@descendants(label, as_of_run) + [label]).filter(it => @is_current(it)).sorted()
}

type Direction = forward | back

// The links that lead on from this run. A long-lived label may have very many others, so they're
// found by a binary search.
fn Life.links_past(self, direction: Direction, run: Int) -> [Link] {
  match direction {
    :forward => @children[@children.partition_point(link => link.run <= run)..]
    :back => @parents[..@parents.partition_point(link => link.run < run)]
  }
}

// A search has got to this label, in this run.
type Visit { label: Label, run: Int }

fn is_nearer(direction: Direction, a: Visit, b: Visit) -> Bool {
  match direction {
    :forward => a.run < b.run
    :back => a.run > b.run
  }
}

// Follows links in the order of time. If A merges into B after C has split off B, then C doesn't
// come from A. The nearest run is visited first, so a second visit to a label can find nothing
// more.
fn Lineage.follow(self, start: Label, direction: Direction, run: Int) -> List<Label> {
  if @life(start) is none { fail UnknownLabel { label: start } }
  var seen = Set<Label>(), pending = Heap<Visit>()
  pending.push(Visit { label: start, run }, (a, b) => is_nearer(direction, a, b))
  while pending.pop((a, b) => is_nearer(direction, a, b)) is some(visit) {
    if not seen.add(visit.label) { continue }
    life = @life(visit.label) else panic("a link only has labels that were given out")
    for link in life.links_past(direction, visit.run) {
      label = if direction == :forward { link.to } else { link.from }
      pending.push(Visit { label, run: link.run }, (a, b) => is_nearer(direction, a, b))
    }
  }

  seen.swap_remove(start)
  seen.keys().sorted()
}
