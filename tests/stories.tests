// Plays a few runs from a sketch. A letter is an item, a word is a group, and "/" parts the runs.
import bytes
import json
import regroup { Lineage, Move, Options, Report, Tracker }
import /src/sketch { grouped_by_word }

// The report of each run, and the lineage after the last.
pub data Story { reports: List<Report<Text, Text>>, lineage: Lineage }

type Keeping = in_memory | as_json | as_bytes

// Every run has the same options.
pub fn play(sketch: Str, options: Options) -> Story {
  play_with(sketch, List.filled(sketch.count("/") + 1, options))
}

// Each run has its own options. The story has to be the same however the tracker is kept.
pub fn play_with(sketch: Str, options: [Options]) -> Story {
  story = play_keeping(sketch, options, :in_memory)
  for keeping in [Keeping.as_json, :as_bytes] {
    other = play_keeping(sketch, options, keeping)
    expect other.reports == story.reports and other.lineage.lives == story.lineage.lives
  }

  story
}

// Each group is named by its word.
fn play_keeping(sketch: Str, options: [Options], keeping: Keeping) -> Story {
  var tracker = Tracker<Text>.new(), reports = List<Report<Text, Text>>()
  for index, night in sketch.split('/').list() {
    reports.push(tracker.advance(grouped_by_word(night), options[index]))
    match keeping {
      :in_memory => {}
      :as_json => tracker = json.decode_saved<Tracker<Text>>(json.encode(tracker))
      :as_bytes => tracker =
        bytes.try_decode<Tracker<Text>>(bytes.encode(tracker)) else panic("it was just written")
    }
  }

  Story { reports, lineage: tracker.lineage }
}

pub fn Story.run(self, number: Int) -> read Report<Text, Text> { @reports[number - 1] }

// The labels of these groups in the last run.
pub fn Story.labels(self, words: Str) -> List<Int> {
  words.words().map(word => Int(@run(@reports.size).labels[word]))
}

pub fn Story.turnover(self, number: Int) -> Text {
  report = @run(number)
  "resting {report.began_resting}, returned {report.returned}, retired {report.retired}"
}

// Writes each move as in "d 1>3".
fn listed(moves: [Move<Text>]) -> Text {
  moves.map(move => "{move.item} {move.from}>{move.to}").join(", ")
}

pub fn Story.changes(self, number: Int) -> Text {
  "moved [{listed(@run(number).moved)}], carried [{listed(@run(number).carried)}]"
}
