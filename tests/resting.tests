// Stories in which labels rest. A letter is an item, a word is a group, and "/" parts the runs.
import regroup { Label, Options, Rest, Share }
import ./stories { play, play_with }

test "two groups merge for a night and part again" {
  story = play("abcd ef / abcdef / abcd ef", Options { allowance: 1 })
  expect "{story.run(2).events}" == "[1, 2 merged into 1]"
  expect story.turnover(2) == "resting [2], returned [], retired []"
  expect story.labels("abcd ef") == [1, 2]
  expect story.turnover(3) == "resting [], returned [2], retired []"
  expect "{story.run(3).events}" == "[1 split into 1, 2]"
  expect story.run(3).carried.map(move => move.item) == ["e", "f"] and story.run(3).moved.is_empty()

  life = story.lineage.life(Label(2)) else panic("it was given out")
  expect life.first_run == 1 and life.rests == [Rest { missing_in: 2, returned_in: 3 }]
  expect life.status() == :in_use
  expect story.lineage.ancestors(Label(2)) == [Label(1)]
  expect story.lineage.descendants(Label(2)) == [Label(1)]
  expect story.lineage.successors(Label(2), as_of_run: 1) == [Label(1), Label(2)]
}

test "a label can replace the one that replaced it" {
  story = play("a / axy / a", Options { allowance: 2 })
  expect "{story.run(2).events}" == "[1 was replaced by 2]"
  expect story.turnover(2) == "resting [1], returned [], retired []"
  expect "{story.run(3).events}" == "[2 was replaced by 1]"
  expect story.turnover(3) == "resting [2], returned [1], retired []"
  expect story.changes(3) == "moved [], carried [a 2>1]"
  expect story.run(3).left.map(member => member.item) == ["x", "y"]
  expect story.lineage.ancestors(Label(1)) == [Label(2)]
  expect story.lineage.ancestors(Label(2)) == [Label(1)]
  expect story.lineage.successors(Label(2), as_of_run: 2) == [Label(1)]
}

test "with no allowance, the group that parts again gets a new label" {
  story = play("abcd ef / abcdef / abcd ef", Options { allowance: 0 })
  expect story.turnover(2) == "resting [], returned [], retired [2]"
  expect story.labels("ef") == [3]
}

test "a group dissolves, and comes back at the end of its allowance" {
  expect play("ab cd / ab / ab", Options { allowance: 2 }).lineage
    .successors(Label(2), as_of_run: 1)
    .is_empty()
  story = play("ab cd / ab / ab / ab cd", Options { allowance: 2 })
  expect "{story.run(2).events}" == "[1 continued, 2 dissolved]"
  expect story.turnover(2) == "resting [2], returned [], retired []"
  expect story.run(3).is_unchanged() and story.turnover(3) == "resting [], returned [], retired []"
  expect story.labels("cd") == [2] and "{story.run(4).events}" == "[1 continued, 2 appeared]"
  expect story.turnover(4) == "resting [], returned [2], retired []"
  expect story.run(4).joined.map(member => member.item) == ["c", "d"]
  expect story.lineage.successors(Label(2), as_of_run: each(1, 2, 3, 4)) == [Label(2)]
}

test "once a rest has run out, no allowance brings the label back" {
  options = [2, 2, 2, 2, each(2, 100)].map(allowance => Options { allowance })
  story = play_with("ab cd / ab / ab / ab / ab cd", options)
  expect story.run(4).is_unchanged() and story.turnover(4) == "resting [], returned [], retired [2]"
  expect story.labels("cd") == [3]

  life = story.lineage.life(Label(2)) else panic("it was given out")
  expect life.retired_in == 4 and life.rests == [Rest { missing_in: 2 }]
  expect life.status() == :retired
}

test "after an empty night, a group needs both shares to get a label back" {
  story = play("abcd ef / / abx cy ef", Options { allowance: 1 })
  expect story.turnover(2) == "resting [1, 2], returned [], retired []"
  expect story.labels("abx ef cy") == [1, 2, 3]

  diluted = play("abcd ef / / abxyz ef", Options { allowance: 1 })
  expect diluted.labels("abxyz ef") == [3, 2]
  expect diluted.turnover(3) == "resting [], returned [2], retired [1]"
}

test "remembered members count even if they're in no group today" {
  expect play("abcde / / ab", Options { allowance: 1 }).labels("ab") == [2]
}

test "the last run's labels are passed on first" {
  story = play("abc de / abcde / cde", Options { allowance: 3 })
  expect story.labels("cde") == [1] and story.lineage.status(Label(2)) == :resting
}

test "ties between resting labels go to the most recently missing, and then as other ties do" {
  merged = play("ab cd / / abcd", Options { allowance: each(3, 7) })
  expect merged.labels("abcd") == [1] and merged.lineage.status(Label(2)) == :resting

  split = play("abcd / / cd ab", Options { allowance: 3 })
  expect split.labels("ab cd") == [1, 2] and split.lineage.life(Label(2))?.first_run == 3

  expect play("ab cd / ab / / abcd", Options { allowance: 3 }).labels("abcd") == [1]
  expect play("ab cd / cd / / abcd", Options { allowance: 3 }).labels("abcd") == [2]
}

test "a group that misses a night gets its own label back, and not an older one" {
  story = play("abcdef / ab / abcd / abcdef / / abcdef", Options { allowance: 7 })
  expect story.run(4).labels["abcdef"] == Label(2)
  expect story.labels("abcdef") == [2]
  expect story.turnover(6) == "resting [], returned [2], retired []"
  expect story.lineage.status(Label(1)) == :resting
}

test "a larger overlap or a closer match beats a label that went missing more recently" {
  expect play("abcdef / ab / abcd / / abcdef", Options { allowance: 7 }).labels("abcdef") == [1]
  expect play("ab cdx / cdx / / abcd", Options { allowance: 7 }).labels("abcd") == [1]
}

test "an item can be remembered by several labels" {
  expect play("ab / abcde / / ab", Options { allowance: 3 }).labels("ab") == [1]
  expect play("ab / abcde / / abcde", Options { allowance: 3 }).labels("abcde") == [2]
}

test "a lower allowance ends a rest before the label can return" {
  story = play_with("ab cd / ab / ab cd", [5, 5, 0].map(allowance => Options { allowance }))
  expect story.labels("cd") == [3] and story.turnover(3) == "resting [], returned [], retired [2]"
}

test "a return goes by its own run's shares" {
  (plain, strict) = (Options { allowance: 1 }, Options { allowance: 1, old_share: Share(1, 1) })
  expect play_with("abc / / ab", [strict, strict, plain]).labels("ab") == [1]
  expect play_with("abc / / ab", [plain, plain, strict]).labels("ab") == [2]
}

test "a label that rests again remembers only its latest members" {
  story = play("ab / / bc / / cd", Options { allowance: 1 })
  expect story.labels("cd") == [1]
    and play("ab / / bc / / ax", Options { allowance: 1 }).labels("ax") == [2]

  life = story.lineage.life(Label(1)) else panic("it was given out")
  expect life.rests
    == [Rest { missing_in: 2, returned_in: 3 }, Rest { missing_in: 4, returned_in: 5 }]
  expect [0, 1, 2, 3, 4, 5].filter(run => life.includes(run)) == [1, 3, 5]
}
