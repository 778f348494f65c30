import ./sketch { grouped }

fn run(edit tracker: Tracker<Char>, night: Str, allowance: Int) -> Report<Char, Int> {
  tracker.advance(grouped(night), Options { allowance })
}

test "a label rests, with its last members, until it has missed more runs than the allowance" {
  var tracker = Tracker<Char>.new()
  for night in ["ab cde", "ab cd"] { _ = run(edit tracker, night, 2) }

  missed = run(edit tracker, "ab", 2)
  expect missed.began_resting == [Label(2)] and missed.retired.is_empty()
  expect run(edit tracker, "ab", 2).began_resting.is_empty()
  expect tracker.remembered.keys() == [Label(2)] and tracker.remembered[Label(2)] == ['c', 'd']
  expect tracker.lineage.status(Label(2)) == :resting and not tracker.lineage.is_current(Label(2))

  ran_out = run(edit tracker, "ab", 2)
  expect ran_out.retired == [Label(2)] and ran_out.is_unchanged()
  expect tracker.remembered.is_empty() and tracker.lineage.status(Label(2)) == :retired
  expect tracker.lineage.life(Label(2))
    == Life { first_run: 1, retired_in: 5, rests: [Rest { missing_in: 3 }] }
}

test "a label that's retired at once never rests" {
  var tracker = Tracker<Char>.new()
  _ = run(edit tracker, "ab cd", 0)
  report = run(edit tracker, "ab", 0)
  expect report.retired == [Label(2)] and report.began_resting.is_empty()
  expect tracker.lineage.life(Label(2)) == Life { first_run: 1, retired_in: 2 }
  expect tracker.remembered.is_empty()
}

test "each run goes by its own allowance, and lists its labels in order" {
  var tracker = Tracker<Char>.new()
  for night in ["ab cd ef", "ab ef"] { _ = run(edit tracker, night, 1) }
  expect run(edit tracker, "ab ef", Int.max_value()).retired.is_empty()
  expect run(edit tracker, "", 0).retired == [Label(1), Label(2), Label(3)]
}
