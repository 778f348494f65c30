// Shapes that would take far too long if any step were quadratic.
import bytes
import regroup { Grouping, Label, Lineage, Options, Tracker }

const count = 50_000

fn grouped_by(group_of: fn(Int) -> Int) -> Grouping<Int, Int> {
  Grouping.of_rows(List.filled_by(count, item => (item, group_of(item))))
}

test "one group shatters into single items, which merge again" {
  var tracker = Tracker<Int>.new()
  _ = tracker.advance(grouped_by(_ => 0))
  expect tracker.advance(grouped_by(item => item)).events is [:split(_, into)]
    and into.size == count
  expect tracker.advance(grouped_by(_ => 0)).events is [:merged(from, _)] and from.size == count
  expect tracker.lineage.successors(Label(1)) == [Label(count + 2)]
  expect tracker.lineage.ancestors(Label(count + 2)).size == count + 1
}

test "every pair shifts along by one, so that every overlap ties" {
  var tracker = Tracker<Int>.new()
  _ = tracker.advance(grouped_by(item => item / 2))
  report = tracker.advance(grouped_by(item => (item + 1) % count / 2))
  expect report.flows.size == count and report.flows.all(flow => flow.size == 1)
}

test "two groups scatter into pairs of strays" {
  var tracker = Tracker<Int>.new()
  _ = tracker.advance(grouped_by(item => item % 2))
  report = tracker.advance(grouped_by(item => item / 2), Options { least_link_size: 2 })
  expect report.moved.size == count and report.events.size == 2 + count / 2
  expect report.events.all(event => event is :dissolved(_) | :appeared(_))
}

// One large group, apart from the items in low..high, which are each alone.
fn alone_between(low: Int, high: Int) -> Grouping<Int, Int> {
  Grouping.of_rows(
    List.filled_by(4 * count, item => (item, if low <= item < high { item } else { -1 }))
  )
}

// The label of the large group in `busy_lineage`.
const large = Label(count + 1)

// In run 2, `count` groups split off the large one. In run 3, the labels below it merge into it.
fn busy_lineage() -> Lineage {
  var tracker = Tracker<Int>.new()
  for (low, high) in [(0, count), (0, 2 * count), (count, 2 * count)] {
    _ = tracker.advance(alone_between(low, high))
  }

  tracker.lineage
}

// A search has no need of a label's links from the wrong side of the run that it got there in.
test "a search forward takes no time over earlier links" {
  lineage = busy_lineage()
  for number in 1..=count {
    for run in 0..=2 { expect lineage.successors(Label(number), run) == [large] }
    expect lineage.descendants(large, as_of_run: 2).is_empty()
  }
}

test "a search back takes no time over later links" {
  lineage = busy_lineage()
  for number in 1..=count {
    for _ in 0..4 {
      expect lineage.ancestors(Label(Int(large) + number)) == [large]
    }
  }
}

test "labels that began to rest in many runs return to as many groups" {
  var tracker = Tracker<Int>.new()
  patient = Options { allowance: count }
  for item in 0..count / 25 { _ = tracker.advance(Grouping.of_rows([(item, 0)]), patient) }

  report = tracker.advance(grouped_by(item => item), patient)
  expect report.returned.size == count / 25 - 1
  expect tracker.labels.all((item, label) => Int(label) == item + 1)
}

test "a label with very many rests and links is saved and loaded" {
  var tracker = Tracker<Int>.new()
  for run in 0..=count {
    _ = tracker.advance(Grouping.of_rows([(0, 0), (1, 0), (2, 1 - run % 2)]), Options {
      allowance: 1,
    })
  }

  loaded = bytes.try_decode<Tracker<Int>>(bytes.encode(tracker)) else panic("it was just written")
  expect loaded.lineage.life(Label(2))?.rests.size == count / 2
}
