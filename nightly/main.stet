// A nightly job to copy. In your own project, change `import regroup` to `import local/regroup`.
import cli
import csv
import io
import json
import regroup { Grouping, Options, Tracker }

const options = Options {}

// Gives tonight's groups their lasting labels, and says what changed.
data Arguments {
  rows: cli.File,  // a CSV file with the columns item and group
}

Arguments is cli.Cli { rows as "ROWS" }

data Row { item: Text, group: Int }
Row is csv.Csv

fn main() -> u8 {
  arguments = cli.read<Arguments>("nightly") catch e { return cli.report(e) }
  today = read_groups(arguments.rows.path())

  var tracker = load()
  report = tracker.advance(today, options)
  io.save("segments.json", json.encode(tracker))

  for group, label in report.labels { Console.print("group {group} has label {label}") }
  for event in report.events { Console.print("{event}") }
  for move in report.moved {
    Console.print("{move.item} moved from {move.from} to {move.to}")
  }

  0
}

fn read_groups(path: Path) -> Grouping<Text, Int> {
  text = io.read_text(path)
  var reader = csv.named_reader(text, ','), today = Grouping<Text, Int>.new()
  while reader.next() {
    row = reader.decode<Row>()
    today.add(row.item, row.group)
  }

  today
}

fn load() -> Tracker<Text> {
  saved = io.read("segments.json") catch io.Error { reason: :missing, .. } { return Tracker.new() }
  json.decode_saved<Tracker<Text>>(saved)
}
