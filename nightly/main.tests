// Runs the job on a simulated machine. In a sketch, a letter is an item and a word is a group. The
// groups are numbered from 0.
import tasks
import server/scenarios {
  CommandResult, check_concurrent, power_loss, read_file, remove_file, run_command, start_command,
  write_file,
}
import /src/sketch { grouped, grouped_by_word, letters }

fn with_job(scene: fn()) { scenarios.run(main, autostart: false, scene) }

// Writes the night's rows, and returns the job's arguments.
fn prepare(run: Int, sketch: Str) -> Text {
  var rows = "item,group\n"
  for letter in letters(sketch) { rows.add("{letter.item},{letter.position}\n") }
  name = "run{run}-{sketch.replace(" ", "-")}.csv"
  write_file(name, rows)
  "{run} {name}"
}

fn night(run: Int, sketch: Str) -> CommandResult { run_command(prepare(run, sketch)) }

fn published(lines: [Text]) -> CommandResult { CommandResult { stdout: lines.join("\n") + "\n" } }

fn saved_file() -> Text {
  read_file("segments.json") else panic("a run has been saved")
}

fn saved_tracker() -> Tracker<Text> { json.decode_saved<Saved>(saved_file()).tracker }

// The job has to say why, fail, publish nothing, and leave what's saved alone.
fn check_refused(arguments: Str, reason: Str, exit_code: Int = 1) {
  before = read_file("segments.json")
  result = run_command(arguments)
  expect result.exit_code == exit_code and result.stdout == ""
  expect result.stderr.contains(reason)
  expect read_file("segments.json") == before
}

test "it reports each night's labels, events and moves" with scenarios {
  with_job(() => {
    expect night(1, "abc def")
      == published(["group 0 has label 1", "group 1 has label 2", "1 appeared", "2 appeared"])
    expect night(2, "ef abcd") == published([
      "group 1 has label 1",
      "group 0 has label 2",
      "1 continued",
      "2 continued",
      "d moved from 2 to 1",
    ])
  })
}

test "it refuses rows that make no sense" with scenarios {
  with_job(() => {
    expect night(1, "ab").exit_code == 0
    check_refused(prepare(2, "ab bc"), "item b is in both group 0 and group 1")
  })
}

fn run_first_night_of_names() {
  write_file("first.csv", "item,group\nann,7\nbo,7\ncy,-3\n")
  expect run_command("1 first.csv")
    == published(["group 7 has label 1", "group -3 has label 2", "1 appeared", "2 appeared"])
}

test "it reads a byte order mark, CRLF, other columns in any order, and a repeated row"
    with scenarios {
  with_job(() => {
    run_first_night_of_names()
    write_file(
      "second.csv",
      "\u{feff}group,score,item\r\n5,0.1,cy\r\n0,0.9,bo\r\n0,0.8,ann\r\n0,0.8,ann\r\n",
    )
    expect run_command("2 second.csv")
      == published(["group 0 has label 1", "group 5 has label 2", "1 continued", "2 continued"])
  })
}

test "it exits with 1 for rows that it can't read, and with 2 for such arguments" with scenarios {
  with_job(() => {
    run_first_night_of_names()
    write_file("no-group.csv", "item,group\nann,7\nbo,\n")
    check_refused("2 no-group.csv", "group: is empty")
    write_file("no-header.csv", "ann,7\nbo,7\n")
    check_refused("2 no-header.csv", "item: there's no column with this name")
    check_refused("2 missing.csv", "no such file")
    check_refused("two first.csv", "RUN has to be an integer", exit_code: 2)
  })
}

test "it refuses a file that's cut short, or has more than it understands" with scenarios {
  with_job(() => {
    expect night(1, "ab").exit_code == 0
    for whole in [saved_file(), json.encode(saved_tracker())] {
      for damaged in [
        whole[..0],
        whole[..whole.size - 1],
        whole.replace(`"label":1,`, `"label":1,"name":"loyal",`),
      ] {
        write_file("segments.json", damaged)
        for run in [1, 2] { check_refused(prepare(run, "ab"), "segments.json isn't") }
      }
    }
  })
}

test "of twenty jobs that start a run together, each with its own new group, just one succeeds"
    with scenarios {
  with_job(() => {
    expect night(1, "ab").exit_code == 0
    items = "cdefghijklmnopqrstuv".char_list()
    commands = items.map(item => prepare(2, "ab {item}"))
    results = tasks.map_index(commands.size, index => run_command(commands[index]))

    expect results.count(it => it.exit_code == 1 and it.stdout == "") == 19
    winner = results.find_where(it => it.exit_code == 0) else panic("one job has to succeed")
    expect results[winner].stdout.contains("group 1 has label 2\n")
    tracker = saved_tracker()
    expect tracker.lineage.run_count == 2
    expect tracker.labels.keys().sorted() == ["a", "b", "{items[winner]}"]
  })
}

test "an empty night is refused, and retires no label" with scenarios {
  with_job(() => {
    expect night(1, "ab").exit_code == 0
    check_refused(prepare(2, ""), "run 2 has no items")
    write_file("blank.csv", "")
    check_refused("2 blank.csv", "run 2 has no items")
    expect night(2, "ab cd")
      == published(["group 0 has label 1", "group 1 has label 2", "1 continued", "2 appeared"])
  })
}

test "a lost file is noticed, and run 1 then starts afresh" with scenarios {
  with_job(() => {
    expect night(1, "ab").exit_code == 0 and night(2, "ab cd").exit_code == 0
    remove_file("segments.json")
    check_refused(prepare(3, "ab xy"), "the next run is 1")
    expect night(1, "ab") == published(["group 0 has label 1", "1 appeared"])
  })
}

test "an older file is noticed" with scenarios {
  with_job(() => {
    expect night(1, "ab").exit_code == 0
    older = saved_file()
    expect night(2, "ab cd").exit_code == 0
    write_file("segments.json", older)
    check_refused(prepare(3, "ab xy"), "the next run is 2")
  })
}

// Runs a night whose output can't be written.
fn unheard_night(run: Int, sketch: Str) {
  job = start_command(prepare(run, sketch))
  job.close_output()
  expect job.wait_for_exit(1m) is some(code) and code != 0
}

test "a retry repeats the night's moves, under the numbers just given" with scenarios {
  with_job(() => {
    expect night(1, "abc def").exit_code == 0
    unheard_night(2, "ab cdef")
    before = saved_file()
    expect night(2, "cdef ab") == published([
      "group 1 has label 1",
      "group 0 has label 2",
      "1 continued",
      "2 continued",
      "c moved from 1 to 2",
    ])
    expect saved_file() == before and saved_tracker().lineage.run_count == 2

    check_refused(prepare(2, "abcd ef"), "run 2 was saved with other groups")
    for run in [0, 1, 4] {
      for sketch in ["abc def", "ab cdef", "xy"] {
        check_refused(prepare(run, sketch), "the next run is 3")
      }
    }

    expect night(3, "ab cdef")
      == published(["group 0 has label 1", "group 1 has label 2", "1 continued", "2 continued"])
  })
}

test "a file that has only a tracker works for its next run, but can't repeat its last"
    with scenarios {
  with_job(() => {
    // The job that was in README.md wrote this for `abc def / ab cdef`.
    write_file(
      "segments.json",
      `{"run_count":2,"label_count":2,"labels":[{"label":1,"first_run":1,"members":["a","b"]},`
        + `{"label":2,"first_run":1,"members":["c","d","e","f"]}],"links":[]}`,
    )
    check_refused(prepare(2, "ab cdef"), "run 2 can't be repeated")
    third = night(3, "abc def")
    expect third.exit_code == 0 and third.stdout.contains("c moved from 2 to 1\n")
    expect night(3, "abc def") == third
  })
}

table Sketch | text: Str {
  halves     | "abc def"
  shifted    | "ab cdef"
  renumbered | "cdef ab"
  merged     | "abcdef"
  split      | "ab cd ef"
  shrunk     | "ab cde"
  grown      | "ab cdef x"
  empty      | ""
}

// How far a run is past the last one that's saved.
type Lead = Int where -2 <= it <= 2

type Step =
  | next(Sketch)
  | unheard(Sketch)  // The next run, with its output lost.
  | retry
  | other(Lead, Sketch)
  | go_back  // The last run's file is replaced by the one before it, or lost if there's none.

// What a job has to publish for `today`, if just these nights have counted.
fn expected(nights: [Sketch], today: Sketch) -> CommandResult {
  var tracker = Tracker<Char>.new()
  for earlier in nights { _ = tracker.advance(grouped(earlier.text), options) }
  report = tracker.advance(grouped(today.text), options)
  published(
    report.labels.entry_list()
        .sorted_by(it => it.value)
        .map(it => "group {it.key} has label {it.value}")
      + report.events.map(event => "{event}")
      + report.moved.map(move => "{move.item} moved from {move.from} to {move.to}")
  )
}

// Whether the two have the same groups, under any numbers.
fn Sketch.has_groups_of(self, other: Sketch) -> Bool {
  grouped_by_word(@text).group_of == grouped_by_word(other.text).group_of
}

test "whatever runs it's given, a night counts once, in its turn, and can be repeated" (
  steps: List<Step>,
) with scenarios {
  with_job(() => {
    var nights = List<Sketch>(), older_files = List<Text?>()
    for step in steps {
      (run, today) = match step {
        :next(sketch) | :unheard(sketch) => (nights.size + 1, sketch)
        :retry => (nights.size, nights.last() else continue)
        :other(lead, sketch) => (nights.size + lead, sketch)
        :go_back => {
          put_back(older_files.pop() else continue)
          _ = nights.pop()
          continue
        }
      }

      before = read_file("segments.json")
      if run == nights.size + 1 and today != :empty {
        if step is :unheard(_) {
          unheard_night(run, today.text)
        } else {
          expect night(run, today.text) == expected(nights, today)
        }

        nights.push(today)
        older_files.push(before)
      } else if run == nights.size and nights.last() is some(last) and today.has_groups_of(last) {
        expect night(run, today.text) == expected(nights[..run - 1], today)
        expect read_file("segments.json") == before
      } else {
        check_refused(prepare(run, today.text), "run {run} ")
      }
    }
  })
}

fn put_back(file: Text?) {
  if file is some(text) { write_file("segments.json", text) } else { remove_file("segments.json") }
}

test "two jobs at once act as if one ran after the other" with scenarios {
  with_job(() => {
    run = each(1, 2)
    if run == 2 { expect night(1, "ab").exit_code == 0 }
    check_concurrent(prepare(run, "ab cd"), prepare(run + each(-1, 0, 1), each("ab", "cd ab")))
  })
}

test "whatever fails while a night is started twice, a retry has its moves, and it counts once"
    with scenarios {
  with_job(() => {
    expect night(1, "abc def").exit_code == 0
    (command, report) = (prepare(2, "ab cdef"), expected([:halves], :shifted))
    for result in simulate(() => tasks.map_index(2, _ => run_command(command))) {
      expect report.stdout.starts_with(result.stdout)
      expect result.exit_code != 0 or result.stdout == report.stdout
    }

    expect run_command(command) == report
    power_loss()
    expect saved_tracker().lineage.run_count == 2
  })
}

test "whatever fails, a label that was published is never given to another group" with scenarios {
  with_job(() => {
    expect night(1, "ab").exit_code == 0
    command = prepare(2, "ab cd")
    result = simulate(() => run_command(command))
    power_loss()
    if result.stdout != "" { check_refused(prepare(2, "ab xy"), "run 2 ") }
  })
}
