// Shapes that would take far too long if any step were quadratic.
import regroup { Grouping, Label, Tracker }

const count = 50_000

fn grouped_by(group_of: fn(Int) -> Int) -> Grouping<Int, Int> {
  Grouping.of_rows(List.filled_by(count, item => (item, group_of(item))))
}

test "one group shatters into single items, which merge again" {
  var tracker = Tracker<Int>.new()
  _ = tracker.advance(grouped_by(_ => 0))
  expect tracker.advance(grouped_by(item => item)).events is [:split(_, into)]
    and into.size == count
  expect tracker.advance(grouped_by(_ => 0)).events is [:merged(from, _)] and from.size == count
  expect tracker.lineage.successors(Label(1)) == [Label(count + 2)]
  expect tracker.lineage.ancestors(Label(count + 2)).size == count + 1
}

test "every pair shifts along by one, so that every overlap ties" {
  var tracker = Tracker<Int>.new()
  _ = tracker.advance(grouped_by(item => item / 2))
  report = tracker.advance(grouped_by(item => (item + 1) % count / 2))
  expect report.flows.size == count and report.flows.all(flow => flow.size == 1)
}

// One large group, apart from the items in low..high, which are each alone.
fn alone_between(low: Int, high: Int) -> Grouping<Int, Int> {
  Grouping.of_rows(
    List.filled_by(4 * count, item => (item, if low <= item < high { item } else { -1 }))
  )
}

test "many groups are followed into one that many others had split off" {
  var tracker = Tracker<Int>.new()
  for (low, high) in [(0, count), (0, 2 * count), (count, 2 * count)] {
    _ = tracker.advance(alone_between(low, high))
  }

  large = Label(count + 1)
  for number in 1..=count {
    for run in 0..=2 {
      expect tracker.lineage.successors(Label(number), run) == [large]
    }
  }
}
