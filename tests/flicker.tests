// Groups that flicker get their own labels back. A letter is an item, a word is a group, and "/"
// parts the runs.
import random
import regroup { Label, Options, Tracker }
import ./histories { Night, flickering_nights, grouping, random_options, tied_nights }
import ./stories { play, play_with }

test "equal groups that merge for a night get their own labels back" {
  parted = each("ab cd", "ab cdx")
  story = play("cd / ab cd / abcd / {parted}", Options { allowance: 2 })
  expect story.run(3).labels["abcd"] == Label(1)
  expect story.labels(parted) == [2, 1]
  expect story.turnover(4) == "resting [], returned [2], retired []"
  expect "{story.run(4).events}" == "[1 split into 1, 2]"
  expect story.run(4).carried.map(move => move.item) == ["a", "b"] and story.run(4).moved.is_empty()
}

test "with no allowance, the tie goes to the closer match or the least item" {
  parted = each("ab cd", "ab cdx")
  expect play("cd / ab cd / abcd / {parted}", Options { allowance: 0 }).labels(parted) == [1, 3]
}

test "equal groups get their labels back after a longer merge, within the allowance" {
  sketch = "cd / ab cd / abcd / abcd / ab cd"
  expect play(sketch, Options { allowance: 2 }).labels("ab cd") == [2, 1]

  late = play(sketch, Options { allowance: 1 })
  expect late.run(4).retired == [Label(2)] and late.labels("ab cd") == [1, 3]
}

test "a resting label only settles a tie if it could return to the group in that run" {
  lowered = [5, 5, 5, 5, 1].map(allowance => Options { allowance })
  expect play_with("cd / ab cd / abcd / abcd / ab cd", lowered).labels("ab cd") == [1, 3]
  expect play("cd / abxyz cd / abcd / ab cd", Options { allowance: 5 }).labels("ab cd") == [1, 3]
}

test "if both groups have a resting label, the one whose label went missing earlier goes first" {
  story = play("def / d / de / abc def / abcdef / abc def", Options { allowance: 7 })
  expect story.run(4).labels["def"] == Label(2) and story.run(4).labels["abc"] == Label(3)
  expect story.labels("abc def") == [3, 2]
  expect story.turnover(6) == "resting [], returned [3], retired []"
  expect story.lineage.status(Label(1)) == :resting
}

test "a group gives way for a resting label that it qualifies for, even if another then wins that" {
  story = play("abcd ef / cdef / ab cd ef", Options { allowance: 2 })
  expect story.run(2).labels["cdef"] == Label(2)
  expect story.turnover(2) == "resting [1], returned [], retired []"
  expect story.labels("ab cd ef") == [1, 3, 2]
  expect story.turnover(3) == "resting [], returned [1], retired []"
  expect "{story.run(3).events}" == "[2 split into 2, 3, 1 appeared]"
  expect story.changes(3) == "moved [], carried [c 2>3, d 2>3]"
  expect story.run(3).joined.map(member => member.item) == ["a", "b"]

  expect play("abcd ef / cdef / ab cd ef", Options { allowance: 0 }).labels("ab cd ef") == [3, 2, 4]
}

test "a larger overlap still wins, though the other group is left with no label of its own" {
  story = play("abcd efg / abcdefg / abc defg", Options { allowance: 2 })
  expect story.labels("abc defg") == [3, 1] and story.lineage.status(Label(2)) == :resting
}

test "after any history of a few items, a flicker changes no label" (seed: u32) {
  var rng = random.new(seed)
  check_flickers(tied_nights(edit rng), edit rng)
}

test "after any history of larger groups, a flicker changes no label" (seed: u32) {
  var rng = random.new(seed)
  check_flickers(flickering_nights(edit rng), edit rng)
}

// After each night, tries some flickers that are followed by that night again. It knows nothing of
// how labels are chosen.
fn check_flickers(history: [Night], edit rng: random.Rng) {
  var tracker = Tracker<Int>.new()
  for night in history {
    _ = tracker.advance(grouping(night), Options { ..random_options(edit rng), allowance: 9 })
    for _ in 0..8 {
      options = Options { allowance: 1 + rng.below(12) }
      var trial = copy tracker
      _ = trial.advance(grouping(flickered(night, edit rng)), options)
      _ = trial.advance(grouping(night), options)
      expect trial.labels == tracker.labels
    }
  }
}

// The night, with some whole groups merged or missing.
fn flickered(night: Night, edit rng: random.Rng) -> Night {
  groups = Set.of(night.filter_map(place => place))
  var fates = Map<Int, Int?>()
  for group in groups {
    fates[group] = if rng.below(4) == 0 { none } else { rng.below(groups.size) }
  }

  night.map(place => fates[try place])
}
