// Compares every part of the package's reports with the model's.
import random
import regroup { Flow, FlowKind, Label, Member, Move, Options, Report, Tracker }
import ./histories {
  Night, all_nights, flickering_nights, grouping, random_nights, random_options, rows, tied_nights,
}
import ./model { History, Step, Turnover }

test "it agrees with the model on every pair of groupings of four items" {
  (nights, options) = (all_nights(4), Options { least_link_size: each(1, 2) })
  for first in nights {
    for second in nights { check_history([(first, options), (second, options)]) }
  }
}

test "it agrees with the model over many nights" (seed: u32) {
  var rng = random.new(seed)
  options = random_options(edit rng)
  check_history(random_nights(edit rng).map(night => (night, options)))
}

test "it agrees with the model on every three groupings of three items, when labels may rest" {
  (nights, options) = (all_nights(3), Options { allowance: 1 })
  for first in nights {
    for second in nights {
      for third in nights {
        check_history([first, second, third].map(night => (night, options)))
      }
    }
  }
}

test "it agrees with the model when groups flicker, and each run has its own options" (seed: u32) {
  var rng = random.new(seed)
  check_history(flickering_nights(edit rng).map(night => { (night, random_options(edit rng)) }))
}

test "it agrees with the model when many groups and resting labels tie" (seed: u32) {
  var rng = random.new(seed)
  check_history(tied_nights(edit rng).map(night => { (night, random_options(edit rng)) }))
}

test "compare gives the first two reports of a new tracker" (seed: u32) {
  var rng = random.new(seed)
  nights = random_nights(edit rng)
  for night in nights {
    (yesterday, today, options) = (grouping(nights[0]), grouping(night), random_options(edit rng))
    comparison = regroup.compare(yesterday, today, options)
    var tracker = Tracker<Int>.new()
    expect comparison.old_labels == tracker.advance(yesterday).labels
    expect comparison.report == tracker.advance(today, options)
  }
}

fn check_history(runs: [(Night, Options)]) {
  var tracker = Tracker<Int>.new(), model = History.new()
  for (night, options) in runs {
    report = tracker.advance(grouping(night), options)
    today = rows(night).group_by(row => row.1).map((_, found) => Set.of(found.map(row => row.0)))
    before = model.groups
    turnover = model.advance(today, options)
    after = model.groups

    expect report.labels.size == after.size and tracker.labels.size == rows(night).size
    for (item, group) in rows(night) {
      label = after.first_where(it => it.members.has(item))?.label
      expect report.labels.get(group) == label and tracker.labels.get(item) == label
    }

    check_report(report, Step { before, after, options }, turnover, night.size)
  }
}

fn check_report(report: Report<Int, Int>, step: Step, turnover: Turnover, item_count: Int) {
  var paths = List<Flow>()
  var expected = Report<Int, Int> {
    labels: report.labels,
    events: step.events(),
    flows: [],
    began_resting: turnover.began_resting,
    returned: turnover.returned,
    retired: turnover.retired,
  }

  for item in 0..item_count {
    path = step.path_of(item) else continue
    paths.push(path)
    (from, to) = (path.from else Label(0), path.to else Label(0))
    match path.kind {
      :stayed => {}
      :moved => expected.moved.push(Move { item, from, to })
      :carried => expected.carried.push(Move { item, from, to })
      :joined => expected.joined.push(Member { item, label: to })
      :left => expected.left.push(Member { item, label: from })
    }
  }

  for _, same in paths.group_by(path => (path.from, path.to)) {
    expected.flows.push(Flow { ..same[0], size: same.size })
  }

  expected.flows.sort_by(flow => (flow.from else Label(0), flow.to else Label(0)))
  expect report == expected
}
