// Follows some customer segments over four nights. Each night's job numbers them afresh.
import json
import regroup { Grouping, Label, Tracker }

// Each night's segments, by their numbers.
const nights: List<List<(Int, Text)>> = [
  [(0, "ann bo cy di eve"), (1, "fay gus hal"), (2, "ida jo")],
  [(7, "jo ida"), (3, "eve di cy bo ann"), (5, "hal gus fay")],
  [(1, "ann bo cy"), (2, "di eve"), (0, "fay gus"), (9, "hal ida jo"), (4, "kim lee")],
  [(2, "ann bo cy"), (8, "di eve fay gus"), (1, "hal ida jo")],
]

fn main() {
  // A real job would keep this text in a file or a database.
  var saved = json.encode(Tracker<Text>.new())
  for index, segments in nights {
    Console.print("Night {index + 1}")
    saved = run_night(saved, segments)
  }

  lineage = json.decode_saved<Tracker<Text>>(saved).lineage
  Console.print("Segment 1 of night 1 is now in {lineage.successors(Label(1), as_of_run: 1)}")
  Console.print("Segment 2 comes from {lineage.ancestors(Label(2))}")
}

// Loads the tracker, reports what changed, and returns the tracker to save.
fn run_night(saved: Str, segments: [(Int, Text)]) -> Text {
  var today = Grouping<Text, Int>.new()
  for (number, customers) in segments {
    for customer in customers.words() { today.add(customer, number) }
  }

  var tracker = json.decode_saved<Tracker<Text>>(saved)
  report = tracker.advance(today)
  labels = segments.map(((number, _)) => "#{number} is {report.labels[number]}")
  Console.print("  {labels.join(", ")}")
  if report.is_unchanged() { Console.print("  nothing changed") }
  for event in report.events {
    if event is not :continued(_) { Console.print("  {event}") }
  }

  for move in report.moved {
    Console.print("  {move.item} moved from {move.from} to {move.to}")
  }

  json.encode(tracker)
}
