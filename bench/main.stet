// Times a tracker on large nights. The argument is the number of items, which is a million if it's
// left out.
import json
import random
import regroup { Grouping, Tracker }

fn main() -> u8 {
  var count = 1_000_000
  if Env.args() is [argument, ..] { count = argument.to_int() else 0 }
  if count < 2 {
    Log.line("the number of items has to be at least 2")
    return 2
  }

  for group_count in [20, count / 2] {
    Console.print("{count} items in up to {group_count} groups")
    time_nights(count, group_count)
  }

  0
}

fn time_nights(count: Int, group_count: Int) {
  var rng = random.new(1), tracker = Tracker<Text>.new()
  var groups = List.filled_by(count, _ => rng.below(group_count))
  for (title, percent) in [("first night", 0), ("2% reassigned", 2), ("all reassigned", 100)] {
    var rows = List<(Text, Int)>()
    for item, edit group in groups {
      if rng.below(100) < percent { group = rng.below(group_count) }
      rows.push(("customer-{item}", group))
    }

    rng.shuffle(edit rows)
    today = Grouping.of_rows(rows)
    start = Clock.monotonic()
    report = tracker.advance(today)
    Console.print("  {title}: {report.moved.size} moved, in {Clock.monotonic() - start}")
  }

  start = Clock.monotonic()
  saved = json.encode(tracker)
  loaded = json.decode<Tracker<Text>>(saved)
  Console.print(
    "  saved and loaded {loaded.labels.size} items as {saved.size} bytes, in {Clock.monotonic() - start}"
  )
}
