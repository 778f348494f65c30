import ./src/sketch { grouped }

test "renumbering is no change" {
  Comparison { old_labels, report } = compare(grouped("abc de"), grouped("ed bca"))
  expect report.is_unchanged()
  expect report.labels[0] == old_labels[1] and report.labels[1] == old_labels[0]
  expect report.events == [:continued(Label(1)), :continued(Label(2))]
  expect report.moved.is_empty() and report.carried.is_empty()
}

test "each item that changed is listed once, with the reason" {
  report = compare(grouped("abcdef ghijz"), grouped("fe ihgd cba jy")).report
  expect not report.is_unchanged()
  expect report.moved == [Move { item: 'd', from: Label(1), to: Label(2) }]
  expect report.carried == [
    Move { item: 'e', from: Label(1), to: Label(3) },
    Move { item: 'f', from: Label(1), to: Label(3) },
    Move { item: 'j', from: Label(2), to: Label(4) },
  ]
  expect report.joined == [Member { item: 'y', label: Label(4) }]
  expect report.left == [Member { item: 'z', label: Label(2) }]
}

test "a split is still a split when others join one of its parts" {
  report = compare(grouped("abcdef"), grouped(each("abcd ef", "abcd efxyz"))).report
  expect report.events == [:split(Label(1), [Label(1), Label(2)])]
  expect report.moved.is_empty() and report.carried.map(move => move.item) == ['e', 'f']
}

test "a merge is still a merge when others leave one of its parts" {
  report = compare(grouped("abcdxy efghi"), grouped(each("abcdxyefghi", "abcdxyef"))).report
  expect report.events == [:merged([Label(1), Label(2)], Label(1))]
  expect report.moved.is_empty()
}

test "a group that only loses its label to newcomers hasn't moved, whatever the link share" {
  strict = Options { link_share: Share(1, 1) }
  report = compare(grouped("abc defg"), grouped(each("abg cdef", "abg cdefxyz")), strict).report
  expect report.moved.map(move => move.item) == ['c', 'g']
}

test "newcomers can decide which group keeps a label, and so who has moved" {
  // Rule 6 in NOTES.md allows this.
  expect compare(grouped("abcd efghi"), grouped("ab cdef ghi")).report.moved.is_empty()
  report = compare(grouped("abcd efghi"), grouped("abxyz cdef ghi")).report
  expect report.labels[1] == Label(1) and report.labels[2] == Label(2)
  expect report.moved.map(move => move.item) == ['e', 'f']
}

test "newcomers can cost a group its label, so that a move is called a split and a merge" {
  expect compare(grouped("abcd efghij"), grouped("ab cdefghij")).report.moved.size == 2
  report = compare(grouped("abcd efghij"), grouped("abxyz cdefghij")).report
  expect report.moved.is_empty()
  expect report.events
    == [:split(Label(1), [Label(2), Label(3)]), :merged([Label(1), Label(2)], Label(2))]
}

test "compare uses each of its options" {
  (yesterday, today) = (grouped("abc defg"), grouped("ab cdef g"))
  events = compare(yesterday, today).report.events
  expect events == [:continued(Label(1)), :split(Label(2), [Label(2), Label(3)])]

  most = Share(4, 5)
  expect compare(yesterday, today, Options { old_share: most }).report.labels.values().sorted()
    == [Label(3), Label(4), Label(5)]
  expect compare(yesterday, today, Options { new_share: most }).report.labels.values().sorted()
    == [Label(1), Label(3), Label(4)]

  (scattered, gathered) = (grouped("ax by cz"), grouped("a b c xyz"))
  expect compare(scattered, gathered).report.moved.size == 3
  expect compare(scattered, gathered, Options { link_share: Share(1, 3) }).report.moved.is_empty()
}

test "a retired label isn't reused, even if its group comes back" {
  var tracker = Tracker<Char>.new()
  expect tracker.advance(grouped("ab cd")).labels[1] == Label(2)
  expect tracker.advance(grouped("ab")).events == [:continued(Label(1)), :dissolved(Label(2))]
  expect tracker.advance(grouped("ab cd")).labels[1] == Label(3)
  expect tracker.advance(grouped("")).labels.is_empty()
  expect tracker.advance(grouped("ab")).labels[0] == Label(4)
  expect tracker.labels.get('a') == Label(4) and tracker.labels.get('c') is none
}

test "items and groups can be any keys" {
  var tracker = Tracker<Text>.new()
  _ = tracker.advance(Grouping<Text, Int>.of_rows([("ann", 7), ("bo", 7), ("cy", -1)]))
  report = tracker.advance(Grouping<Text, Text>.of_rows([("cy", "x"), ("bo", "y"), ("ann", "y")]))
  expect report.is_unchanged() and report.labels["y"] == Label(1)
}
