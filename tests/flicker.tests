// Groups that flicker get their own labels back. A letter is an item, a word is a group, and "/"
// parts the runs.
import regroup { Label }
import ./stories { play }

test "a group that misses a night gets its own label back, and not an older one" {
  story = play("abcdef / ab / abcd / abcdef / / abcdef", 7)
  expect story.run(4).labels["abcdef"] == Label(2)
  expect story.labels("abcdef") == [2]
  expect story.turnover(6) == "resting [], returned [2], retired []"
  expect story.lineage.status(Label(1)) == :resting
}

test "a larger overlap or a closer match beats a label that went missing more recently" {
  expect play("abcdef / ab / abcd / / abcdef", 7).labels("abcdef") == [1]
  expect play("ab cdx / cdx / / abcd", 7).labels("abcd") == [1]
}

test "of labels that went missing together, the older returns" {
  expect play("ab cd / / abcd", 7).labels("abcd") == [1]
}
