import ./sketch { grouped }

fn lineage_of(nights: [Str]) -> Lineage {
  var tracker = Tracker<Char>.new()
  for night in nights { _ = tracker.advance(grouped(night)) }
  tracker.lineage
}

test "a label's life has its first run, its retirement and its links" {
  lineage = lineage_of(["abcde", "abc de", "abc de", "abcde"])
  split = Link { run: 2, from: Label(1), to: Label(2), size: 2 }
  merge = Link { run: 4, from: Label(2), to: Label(1), size: 2 }
  expect lineage.run_count == 4 and lineage.label_count() == 2
  expect lineage.life(Label(1)) == Life { first_run: 1, parents: [merge], children: [split] }
  expect lineage.life(Label(2))
    == Life { first_run: 2, retired_in: 4, parents: [split], children: [merge] }
  expect lineage.is_current(Label(1)) and not lineage.is_current(Label(2))
}

test "switching sides makes no link" {
  expect lineage_of(["abc def", "abf dec"]).life(Label(1)) == Life { first_run: 1 }
}

test "a label that was never given out has no life" {
  label = Label(each(Int.min_value(), 0, 2, Int.max_value()))
  lineage = lineage_of(["ab"])
  expect lineage.life(label) is none and not lineage.is_current(label)
  expect lineage.status(label) is none
}

fn numbers(labels: [Label]) -> List<Int> { labels.map(label => Int(label)) }

test "a group is followed through a split and then a merge" {
  lineage = lineage_of(["abc x", "a b c x", "ab c x", "ab c"])
  expect numbers(lineage.descendants(Label(1))) == [3, 4, 5]
  expect numbers(lineage.successors(Label(1))) == [3, 5]
  expect numbers(lineage.ancestors(Label(3))) == [1, 4]
  expect lineage.successors(Label(2)).is_empty()
}

test "a part that split off earlier doesn't come from a later merge" {
  lineage = lineage_of(["abcd x", "abc d x", "abcx d"])
  expect numbers(lineage.descendants(Label(2))) == [1]
  expect numbers(lineage.ancestors(Label(3))) == [1]
  expect numbers(lineage.successors(Label(1))) == [1, 3]
  expect numbers(lineage.successors(Label(1), as_of_run: 2)) == [1]
}

test "a group isn't its own ancestor when a part of it comes back" {
  lineage = lineage_of(["abc", "ab c", "abc"])
  expect numbers(lineage.ancestors(Label(1))) == [2]
  expect numbers(lineage.descendants(Label(1))) == [2]
}

test "a label has no successors as of the run that retired it" {
  lineage = lineage_of(["abc d", "abcd"])
  expect numbers(lineage.successors(Label(2), as_of_run: 1)) == [1]
  expect lineage.successors(Label(2), as_of_run: 2).is_empty()
}

test "a label can be followed as of a run before the first, or after the last" {
  lineage = lineage_of(["abcde", "abc de"])
  early = each(-5, 0)
  expect numbers(lineage.descendants(Label(1), as_of_run: early)) == [2]
  expect numbers(lineage.successors(Label(1), as_of_run: early)) == [1, 2]
  expect lineage.descendants(Label(1), as_of_run: 99).is_empty()
  expect numbers(lineage.successors(Label(1), as_of_run: 99)) == [1]
}

test "an unknown label can't be followed" {
  lineage = lineage_of(["ab"])
  expect lineage.ancestors(Label(0)) fails UnknownLabel { .. }
  expect lineage.successors(Label(2)) fails UnknownLabel { label: Label(2) }
  expect "{UnknownLabel { label: Label(2) }}" == "label 2 was never given out"
}
