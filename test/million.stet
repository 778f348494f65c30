// A million items in 200,000 groups go missing for a night, and come back under other numbers.
import regroup { Grouping, Options, Tracker }

const group_count = 200_000

fn night(shift: Int) -> Grouping<Text, Int> {
  Grouping.of_rows(List.filled_by(1_000_000, n => ("customer-{n}", (n + shift) % group_count)))
}

fn timed_run(edit tracker: Tracker<Text>, today: Grouping<Text, Int>) -> Duration {
  start = Clock.monotonic()
  _ = tracker.advance(today, Options { allowance: 1 })
  Clock.monotonic() - start
}

fn main() -> u8 {
  var tracker = Tracker<Text>.new()
  first = timed_run(edit tracker, night(0))
  labels = copy tracker.labels
  empty = timed_run(edit tracker, Grouping.new())
  returning = timed_run(edit tracker, night(7))
  if tracker.labels != labels or tracker.lineage.label_count() != group_count {
    Log.line("some label didn't return to its group")
    return 1
  }

  ordinary = timed_run(edit tracker, night(11))
  Console.print("first {first}, empty {empty}, returning {returning}, ordinary {ordinary}")

  // The margin is for a busy machine.
  if returning > max(first, ordinary) * 5 {
    Log.line("the run in which the labels returned took far longer than the others")
    return 1
  }

  0
}
