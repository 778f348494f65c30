import bytes
import codec
import json
import random
import regroup { Label, Life, Link, Options, Tracker }
import /src/sketch { grouped_by_word }
import ./histories { flickering_nights, grouping, random_nights, random_options }

test "a tracker that's saved and loaded each night acts like one that never was" (seed: u32) {
  var rng = random.new(seed), kept = Tracker<Int>.new(), loaded = Tracker<Int>.new()
  for night in random_nights(edit rng) + flickering_nights(edit rng) {
    loaded = if rng.below(2) == 0 {
      json.decode<Tracker<Int>>(json.encode(loaded))
    } else {
      bytes.try_decode<Tracker<Int>>(bytes.encode(loaded)) else panic("it was just written")
    }

    expect loaded.labels == kept.labels and loaded.lineage.lives == kept.lineage.lives
    expect loaded.lineage.run_count == kept.lineage.run_count
    options = random_options(edit rng)
    expect loaded.advance(grouping(night), options) == kept.advance(grouping(night), options)
  }
}

// The proofs about saving start from the stand-in, so they rely on this.
test "a tracker is written as its stand-in" (seed: u32) {
  var rng = random.new(seed), tracker = Tracker<Int>.new()
  for night in random_nights(edit rng) {
    _ = tracker.advance(grouping(night), random_options(edit rng))

    expect json.encode(tracker) == json.encode(tracker.stand_in())
    expect bytes.encode(tracker) == bytes.encode(tracker.stand_in())
  }
}

// Files like this one are on users' disks, so later versions have to go on reading it.
const saved =
  `{"run_count":2,"label_count":2,"labels":[{"label":1,"first_run":1,"members":["a","b","c"]},`
    + `{"label":2,"first_run":1,"retired_in":2,"members":[]}],`
    + `"links":[{"run":2,"from":2,"to":1,"size":1}]}`

test "the saved form stays as it is" {
  var tracker = Tracker<Text>.new()
  _ = tracker.advance(grouped_by_word("ab c"))
  _ = tracker.advance(grouped_by_word("abc"))
  expect json.encode(tracker) == saved
}

// The same tracker in bytes, as it was written before labels could rest.
const saved_hex = "849a2e24739c7650a902a104610ab8150764fcfa0102020102a2041169f27f6ae112f1e063416141624163010102600201"

test "a retired label stays retired after a load, whatever the allowance" {
  var tracker = if each(true, false) {
    json.decode_saved<Tracker<Text>>(saved)
  } else {
    old_bytes = codec.from_hex(saved_hex) else panic("it's hex")
    bytes.try_decode<Tracker<Text>>(old_bytes) else panic("an old file has to load")
  }

  merge = Link { run: 2, from: Label(2), to: Label(1), size: 1 }
  expect tracker.labels == Map.of_pairs([("a", Label(1)), ("b", Label(1)), ("c", Label(1))])
  expect tracker.lineage.life(Label(2)) == Life { first_run: 1, retired_in: 2, children: [merge] }
  today = grouped_by_word("ab c")
  expect tracker.advance(today, Options { allowance: each(0, 100) }).labels["c"] == Label(3)
}

// The file, with its one `good` part replaced.
fn damaged(file: Str, good: Str, bad: Str) -> Text {
  expect file.count(good) == 1
  file.replace(good, bad)
}

// Both ways of reading the file have to agree.
fn is_refused(file: Str) -> Bool {
  if json.try_decode<Tracker<Text>>(file) is not none {
    expect json.decode<Tracker<Text>>(file) succeeds
    return false
  }

  expect json.decode<Tracker<Text>>(file) fails json.Error { .. }
  true
}

test "a file that contradicts itself is refused" {
  (good, bad) = each(
    (`"label_count":2`, `"label_count":3`),
    (`"label":2`, `"label":3`),
    (`"run_count":2`, `"run_count":1`),
    (`"run_count":2`, `"run_count":-1`),
    (`"run_count":2`, `"run_count":72057594037927936`),
    (`"first_run":1,"members"`, `"first_run":0,"members"`),
    (`"retired_in":2,`, ""),
    (`"retired_in":2`, `"retired_in":1`),
    (`"members":[]`, `"members":["d"]`),
    (`"b"`, `"a"`),
    (`"run":2`, `"run":1`),
    (`"run":2`, `"run":3`),
    (`"from":2`, `"from":1`),
    (`"from":2`, `"from":9`),
    (`"from":2,"to":1`, `"from":1,"to":2`),
    (`"size":1`, `"size":0`),
    (`"size":1`, `"size":4`),
    (`"size":1`, `"size":9223372036854775807`),
  )
  expect is_refused(damaged(saved, good, bad))
}

// In run 2, label 3 split off label 1. Label 2 has had nothing to do with either.
const longer =
  `{"run_count":3,"label_count":3,"labels":[{"label":1,"first_run":1,"members":["a","b"]},`
    + `{"label":2,"first_run":1,"members":["x"]},{"label":3,"first_run":2,"members":["c"]}],`
    + `"links":[{"run":2,"from":1,"to":3,"size":2}]}`

test "an earlier run's link can be larger than its label is now" {
  var tracker = Tracker<Text>.new()
  _ = tracker.advance(grouped_by_word("abcd x"))
  _ = tracker.advance(grouped_by_word("ab x cd"))
  _ = tracker.advance(grouped_by_word("ab x c"))
  expect json.encode(tracker) == longer
  expect json.decode<Tracker<Text>>(longer).lineage.lives == tracker.lineage.lives
}

test "a file with a history that no runs could make is refused" {
  (good, bad) = each(
    // A link is given twice, with any size, and with or without another in between.
    (`"size":2}`, `"size":2},{"run":2,"from":1,"to":3,"size":2}`),
    (`"size":2}`, `"size":2},{"run":2,"from":1,"to":3,"size":1}`),
    (
      `"size":2}`,
      `"size":2},{"run":2,"from":2,"to":3,"size":1},{"run":2,"from":1,"to":3,"size":2}`,
    ),
    // Both of a link's labels were in use before and after its run.
    (`"to":3`, `"to":2`),
    (`"run":2,"from":1,"to":3,"size":2`, `"run":3,"from":1,"to":3,"size":1`),
    // A label's first run is later than that of a higher one.
    (`"label":2,"first_run":1`, `"label":2,"first_run":3`),
  )
  expect is_refused(damaged(longer, good, bad))
}

test "a file is refused if its last run carried more items to a label than it has" {
  two_runs = longer.replace(`"run_count":3`, `"run_count":2`).replace(`"size":2`, `"size":1`)
  expect not is_refused(two_runs)
  two_links = two_runs.replace(`"size":1}`, `"size":1},{"run":2,"from":2,"to":3,"size":1}`)
  expect is_refused(two_links)
}

test "a file whose links aren't in the order of their runs is refused" {
  var tracker = Tracker<Text>.new()
  for night in ["abc", "ab c", "abc"] { _ = tracker.advance(grouped_by_word(night)) }

  var form = tracker.stand_in()
  expect not is_refused(json.encode(form))
  form.links.reverse()
  expect is_refused(json.encode(form))
}

// Label 2 has merged into 1, split off again and merged again. Label 3's rest ran out, label 4 went
// missing with 2, and label 5 the run before.
const rested = `{"run_count":6,"label_count":5,"labels":[`
  + `{"label":1,"first_run":1,"members":["a","b","c","d","e"]},`
  + `{"label":2,"first_run":1,"members":[],`
  + `"rests":[{"missing_in":2,"returned_in":4},{"missing_in":5}],"remembered":["d","e"]},`
  + `{"label":3,"first_run":1,"retired_in":5,"members":[],"rests":[{"missing_in":2}]},`
  + `{"label":4,"first_run":1,"members":[],"rests":[{"missing_in":5}],"remembered":["y"]},`
  + `{"label":5,"first_run":1,"members":[],"rests":[{"missing_in":4}],"remembered":["z"]}],`
  + `"links":[{"run":2,"from":2,"to":1,"size":2},{"run":4,"from":1,"to":2,"size":2},`
  + `{"run":5,"from":2,"to":1,"size":2}]}`

test "the saved form of rests stays as it is" {
  var tracker = Tracker<Text>.new()
  for night in ["abc de x y z", "abcde y z", "abcde y z", "abc de y", "abcde", "abcde"] {
    _ = tracker.advance(grouped_by_word(night), Options { allowance: 3 })
  }

  expect json.encode(tracker) == rested
  expect json.encode(json.decode_saved<Tracker<Text>>(rested)) == rested
}

test "a file whose rests contradict each other, or the label's runs, is refused" {
  (good, bad) = each(
    (`{"missing_in":2,"returned_in":4}`, `{"missing_in":2}`),
    (`{"missing_in":2}`, `{"missing_in":2},{"missing_in":2}`),
    (`{"missing_in":4}`, `{"missing_in":2,"returned_in":4},{"missing_in":4}`),
    (`{"missing_in":4}`, `{"missing_in":5,"returned_in":6},{"missing_in":4}`),
    (`{"missing_in":4}`, `{"missing_in":2,"returned_in":2},{"missing_in":4}`),
    (`{"missing_in":4}`, `{"missing_in":1}`),
    (`{"missing_in":4}`, `{"missing_in":7}`),
    (`{"missing_in":4}`, `{"missing_in":-9223372036854775808}`),
    (`"d","e"]},{"label":2`, `"d","e"],"rests":[{"missing_in":6,"returned_in":7}]},{"label":2`),
    (`{"missing_in":2}`, `{"missing_in":5}`),
    (`{"missing_in":2}`, `{"missing_in":2,"returned_in":5}`),
    (`{"missing_in":2}`, `{"missing_in":2,"returned_in":6}`),
  )
  expect is_refused(damaged(rested, good, bad))
}

test "a file whose rests contradict its members is refused" {
  (good, bad) = each(
    (`,"remembered":["z"]`, ""),
    (`"rests":[{"missing_in":4}],`, ""),
    (`{"missing_in":4}`, `{"missing_in":4,"returned_in":5}`),
    (`"members":[],"rests":[{"missing_in":4}]`, `"members":["z"],"rests":[{"missing_in":4}]`),
    (`"d","e"]},{"label":2`, `"d","e"],"remembered":["q"]},{"label":2`),
    (`[{"missing_in":2}]`, `[{"missing_in":2}],"remembered":["x"]`),
    (`["z"]`, `["z","z"]`),
    (`["y"]`, `["d"]`),
  )
  expect is_refused(damaged(rested, good, bad))

  // Labels that went missing in different runs may have had the same item.
  expect not is_refused(damaged(rested, `["z"]`, `["d"]`))
}

test "a file whose rests contradict its links is refused" {
  (good, bad) = each(
    // A link reaches a label in a run that it missed, or leaves it after one.
    (`"run":4,"from":1`, `"run":3,"from":1`),
    (`"run":2,"from":2`, `"run":3,"from":2`),
    (`"run":5,"from":2`, `"run":6,"from":2`),
    // Without the rest, both labels carry on through the link's run.
    (`{"missing_in":2,"returned_in":4},`, ""),
    // More items were carried to or from the label than it remembers.
    (`"to":2,"size":2`, `"to":2,"size":3`),
    (`"size":2}]`, `"size":3}]`),
  )
  expect is_refused(damaged(rested, good, bad))
}
