// Compares every part of the package's reports with the model's.
import random
import regroup { Flow, FlowKind, Label, Member, Move, Options, Report, Tracker }
import ./histories { Night, all_nights, grouping, random_nights, random_options, rows }
import ./model { Group, Step, label_groups }

test "it agrees with the model on every pair of groupings of four items" {
  nights = all_nights(4)
  for first in nights {
    for second in nights { check_history([first, second], Options {}) }
  }
}

test "it agrees with the model over many nights" (seed: u32) {
  var rng = random.new(seed)
  check_history(random_nights(edit rng), random_options(edit rng))
}

test "compare gives the first two reports of a new tracker" (seed: u32) {
  var rng = random.new(seed)
  nights = random_nights(edit rng)
  for night in nights {
    (yesterday, today, options) = (grouping(nights[0]), grouping(night), random_options(edit rng))
    comparison = regroup.compare(yesterday, today, options)
    var tracker = Tracker<Int>.new()
    expect comparison.old_labels == tracker.advance(yesterday).labels
    expect comparison.report == tracker.advance(today, options)
  }
}

fn check_history(nights: [Night], options: Options) {
  var tracker = Tracker<Int>.new(), before = List<Group>(), used = 0
  for night in nights {
    report = tracker.advance(grouping(night), options)
    today = rows(night).group_by(row => row.1).map((_, found) => Set.of(found.map(row => row.0)))
    after = label_groups(before, today, used, options)

    expect report.labels.size == after.size and tracker.labels.size == rows(night).size
    for (item, group) in rows(night) {
      label = after.first_where(it => it.members.has(item))?.label
      expect report.labels.get(group) == label and tracker.labels.get(item) == label
    }

    check_report(report, Step { before, after, options }, night.size)
    for group in after { used = max(used, Int(group.label)) }
    before = after
  }
}

fn check_report(report: Report<Int, Int>, step: Step, item_count: Int) {
  var paths = List<Flow>()
  var expected = Report<Int, Int> { labels: report.labels, events: step.events(), flows: [] }
  for item in 0..item_count {
    path = step.path_of(item) else continue
    paths.push(path)
    (from, to) = (path.from else Label(0), path.to else Label(0))
    match path.kind {
      :stayed => {}
      :moved => expected.moved.push(Move { item, from, to })
      :carried => expected.carried.push(Move { item, from, to })
      :joined => expected.joined.push(Member { item, label: to })
      :left => expected.left.push(Member { item, label: from })
    }
  }

  for _, same in paths.group_by(path => (path.from, path.to)) {
    expected.flows.push(Flow { ..same[0], size: same.size })
  }

  expected.flows.sort_by(flow => (flow.from else Label(0), flow.to else Label(0)))
  expected.retired =
    step.before.map(group => group.label).filter(label => step.after.all(it => it.label != label))
  expect report == expected
}
