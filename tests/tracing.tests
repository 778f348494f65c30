// Compares the lineage's searches with a replay of each run's flows.
import random
import regroup { Flow, Label, Tracker }
import ./histories { flickering_nights, grouping, random_nights, random_options }

// The labels that are reached by taking each run's carried flows in turn.
fn replay(start: Label, runs: [List<Flow>]) -> Set<Label> {
  var reached = Set.of([start])
  for flows in runs {
    onward = flows.filter(flow => flow.kind == :carried and reached.has(flow.from else Label(0)))
    reached.extend(onward.filter_map(flow => flow.to))
  }

  reached
}

fn others(labels: Set<Label>, start: Label) -> List<Label> {
  labels.keys().filter(label => label != start).sorted()
}

test "ancestors, descendants and successors agree with a replay" (seed: u32) {
  var rng = random.new(seed), tracker = Tracker<Int>.new(), runs = List<List<Flow>>()
  for night in random_nights(edit rng) + random_nights(edit rng) + flickering_nights(edit rng) {
    runs.push(tracker.advance(grouping(night), random_options(edit rng)).flows)
  }

  backward = runs.reversed().map(flows => flows.map(it => Flow { ..it, from: it.to, to: it.from }))
  for number in 1..=tracker.lineage.label_count() {
    (label, run) = (Label(number), rng.below(runs.size + 1))
    expect tracker.lineage.ancestors(label) == others(replay(label, backward), label)
    reached = replay(label, runs[run..])
    expect tracker.lineage.descendants(label, run) == others(reached, label)
    expect tracker.lineage.successors(label, run)
      == reached.intersection(Set.of(tracker.labels.values())).keys().sorted()
  }
}
