// A nightly job to copy. In your own project, change `import regroup` to `import local/regroup`.
import cli
import csv
import error
import io
import json { Json }
import regroup { Grouping, Label, Options, Tracker }

const options = Options {}

// Gives tonight's groups their lasting labels, and says what changed.
data Arguments {
  run: Int,        // which run this is, counting from 1
  rows: cli.File,  // a CSV file with the columns item and group
}

Arguments is cli.Cli { run as "RUN", rows as "ROWS" }

data Row { item: Text, group: Int }
Row is csv.Csv

// What segments.json holds. It's all in one file, so that no crash can save a run without its
// moves.
data Saved {
  tracker: Tracker<Text>,
  // The last run's events and moves, as they're printed. It's none if they weren't saved.
  changes: List<Text>? = none,
}

Saved is Json { is_saved = true }

// What's published for a run.
data Outcome { labels: Map<Int, Label>, changes: List<Text> }

fn main() -> u8 {
  // A label that's published but not saved could go to another group later.
  claim before publish(_) { io.update returned _ }

  arguments = cli.read<Arguments>("nightly") catch e { return cli.report(e) }
  publish(record(arguments.run, read_groups(arguments.rows.path())))
  0
}

fn read_groups(path: Path) -> Grouping<Text, Int> {
  text = io.read_text(path)
  var reader = csv.named_reader(text, ','), today = Grouping<Text, Int>.new()
  while reader.next() {
    row = reader.decode<Row>()
    today.add(row.item, row.group)
  }

  today
}

// Returns once the run is safely saved, by this job or an earlier one. Jobs take turns at
// `io.update`, so each sees what the last one saved.
fn record(run: Int, today: Grouping<Text, Int>) -> Outcome {
  var outcome: Outcome? = none
  io.update("segments.json", file => {
    var saved = load(file)
    if file is some(contents) and run == saved.tracker.lineage.run_count {
      outcome = saved.repeat(today)
      return contents
    }

    outcome = saved.advance(run, today)
    json.encode(saved).into_bytes()
  })

  outcome else panic("an update that succeeds has called its function")
}

// A missing file has had no runs. One from an earlier version of this job has only a tracker.
fn load(file: [u8]?) -> Saved {
  contents = file else return Saved { tracker: Tracker.new() }
  json.decode_saved<Saved>(contents) catch first {
    tracker = json.decode_saved<Tracker<Text>>(contents) catch second {
      fail error.other("segments.json isn't this job's file ({first}) or a tracker ({second})")
    }

    Saved { tracker }
  }
}

fn Saved.advance(edit self, run: Int, today: Grouping<Text, Int>) -> Outcome {
  next = @tracker.lineage.run_count + 1
  if run != next {
    fail error.other("run {run} is out of turn: by what's saved, the next run is {next}")
  }

  // The package would accept this, but it more likely means that the input was lost.
  if today.group_of.is_empty() { fail error.other("run {run} has no items") }

  report = @tracker.advance(today, options)
  changes = report.events.map(event => "{event}")
    + report.moved.map(move => "{move.item} moved from {move.from} to {move.to}")
  @changes = changes
  Outcome { labels: report.labels, changes }
}

// Returns the last run's outcome again, under today's numbers.
fn Saved.repeat(take self, today: Grouping<Text, Int>) -> Outcome {
  run = @tracker.lineage.run_count

  // This trial run is never saved. It's unchanged just if the groups are the last run's.
  trial = @tracker.advance(today)
  if not trial.is_unchanged() { fail error.other("run {run} was saved with other groups") }
  changes = @changes
    else fail error.other("run {run} can't be repeated: it was saved without its events and moves")
  Outcome { labels: trial.labels, changes }
}

fn publish(outcome: Outcome) {
  for (label, group) in outcome.labels.map((group, label) => (label, group)).sorted() {
    Console.print("group {group} has label {label}")
  }

  for line in outcome.changes { Console.print(line) }
}
