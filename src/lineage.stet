// The history of every label that has been given out.
import ./flows { Flow }
import ./label { Label }

// In this run, `size` items were carried from one label to another by a split, a merge or a
// replacement. Items that only switched sides make no link.
pub data Link { run: Int, from: Label, to: Label, size: Int }

// One label's history. Runs count from 1, and links are in the order that they were made.
pub data Life {
  first_run: Int,
  // The first run that no longer had the label.
  retired_in: Int? = none,
  parents: List<Link> = [],
  children: List<Link> = [],
}

// Label n's life is at index n - 1. None is ever removed, which is why no label is reused.
pub type Lineage { pub readonly run_count: Size = 0, lives: List<Life> = [] }

internal fn Lineage.new() -> Lineage { Lineage {} }

// How many labels have ever been given out. They're the numbers from 1 to this.
pub fn Lineage.label_count(self) -> Size { @lives.size }

// Returns none for a label that was never given out.
pub fn Lineage.life(self, label: Label) -> read Life? {
  if label < Label(1) { return none }
  @lives.get(Int(label) - 1)
}

// Whether a group had this label in the last run.
pub fn Lineage.is_current(self, label: Label) -> Bool {
  @life(label) is some(life) and life.retired_in is none
}

// Adds a run that gave out `new_count` labels.
internal fn Lineage.record(edit self, new_count: Size, flows: [Flow]) {
  @run_count += 1
  run = @run_count
  @lives.grow_by(new_count, Life { first_run: run })

  in_use = Set.of(flows.filter_map(flow => flow.to))
  for flow in flows {
    from = flow.from else continue
    if not in_use.has(from) { @lives[Int(from) - 1].retired_in = run }
    if flow.kind == :carried and flow.to is some(to) {
      @add_link(Link { run, from, to, size: flow.size })
    }
  }
}

fn Lineage.add_link(edit self, link: Link) {
  @lives[Int(link.from) - 1].children.push(link)
  @lives[Int(link.to) - 1].parents.push(link)
}
