// Groups that flicker get their own labels back. A letter is an item, a word is a group, and "/"
// parts the runs.
import random
import regroup { Label, Options, Tracker }
import ./histories { Night, all_nights, flickering_nights, grouping, random_options }
import ./stories { play }

test "a group that misses a night gets its own label back, and not an older one" {
  story = play("abcdef / ab / abcd / abcdef / / abcdef", 7)
  expect story.run(4).labels["abcdef"] == Label(2)
  expect story.labels("abcdef") == [2]
  expect story.turnover(6) == "resting [], returned [2], retired []"
  expect story.lineage.status(Label(1)) == :resting
}

test "a larger overlap or a closer match beats a label that went missing more recently" {
  expect play("abcdef / ab / abcd / / abcdef", 7).labels("abcdef") == [1]
  expect play("ab cdx / cdx / / abcd", 7).labels("abcd") == [1]
}

test "of labels that went missing together, the older returns" {
  expect play("ab cd / / abcd", 7).labels("abcd") == [1]
}

// Few items make many ties, and leave many labels that remember the same members.
test "after any history of a few items, a flicker changes no label" (seed: u32) {
  var rng = random.new(seed)
  nights = all_nights(3 + rng.below(4))
  check_flickers(List.filled_by(40, _ => nights[rng.below(nights.size)]), edit rng)
}

test "after any history of larger groups, a flicker changes no label" (seed: u32) {
  var rng = random.new(seed)
  check_flickers(flickering_nights(edit rng), edit rng)
}

// After each night, tries some flickers that are followed by that night again. It knows nothing of
// how labels are chosen.
fn check_flickers(history: [Night], edit rng: random.Rng) {
  var tracker = Tracker<Int>.new()
  for night in history {
    _ = tracker.advance(grouping(night), Options { ..random_options(edit rng), allowance: 9 })
    for _ in 0..8 {
      options = Options { allowance: 1 + rng.below(12) }
      var trial = copy tracker
      _ = trial.advance(grouping(flickered(night, edit rng)), options)
      _ = trial.advance(grouping(night), options)
      expect trial.labels == tracker.labels
    }
  }
}

// The night, with some whole groups missing.
fn flickered(night: Night, edit rng: random.Rng) -> Night {
  var fates = Map<Int, Int?>()
  for group in Set.of(night.filter_map(place => place)) {
    fates[group] = if rng.below(3) == 0 { none } else { group }
  }

  night.map(place => fates[try place])
}
