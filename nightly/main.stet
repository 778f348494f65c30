// A nightly job to copy. In your own project, change `import regroup` to `import local/regroup`.
import cli
import csv
import error
import io
import json
import regroup { Grouping, Options, Report, Tracker }

const options = Options {}

// Gives tonight's groups their lasting labels, and says what changed.
data Arguments {
  run: Int,        // which run this is, counting from 1
  rows: cli.File,  // a CSV file with the columns item and group
}

Arguments is cli.Cli { run as "RUN", rows as "ROWS" }

data Row { item: Text, group: Int }
Row is csv.Csv

fn main() -> u8 {
  arguments = cli.read<Arguments>("nightly") catch e { return cli.report(e) }
  today = read_groups(arguments.rows.path())
  report = record(arguments.run, today)

  for (label, group) in report.labels.map((group, label) => (label, group)).sorted() {
    Console.print("group {group} has label {label}")
  }

  for event in report.events { Console.print("{event}") }
  for move in report.moved {
    Console.print("{move.item} moved from {move.from} to {move.to}")
  }

  0
}

fn read_groups(path: Path) -> Grouping<Text, Int> {
  text = io.read_text(path)
  var reader = csv.named_reader(text, ','), today = Grouping<Text, Int>.new()
  while reader.next() {
    row = reader.decode<Row>()
    today.add(row.item, row.group)
  }

  today
}

// Saves the run, or refuses it. Jobs take turns at `io.update`, so each sees what the last one
// saved.
fn record(run: Int, today: Grouping<Text, Int>) -> Report<Text, Int> {
  var report: Report<Text, Int>? = none
  io.update("segments.json", file => {
    var tracker = if file is some(saved) {
      json.decode_saved<Tracker<Text>>(saved)
    } else {
      Tracker<Text>.new()
    }

    next = tracker.lineage.run_count + 1
    if run != next {
      fail error.other("run {run} is out of turn: by what's saved, the next run is {next}")
    }

    report = tracker.advance(today, options)
    json.encode(tracker).into_bytes()
  })

  report else panic("an update that succeeds has called its function")
}
