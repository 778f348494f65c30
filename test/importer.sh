#!/bin/sh
# Adds the package to a new project, as a user would, and releases a program that uses it.
set -eu

. test/share/project.sh

# Unsigned ids, as a database gives them. The package's own proofs use other types.
start_project
cat > src/main.stet <<'END'
import json
import local/regroup { Grouping, Tracker }

fn doubled(count: Size) -> Int {
  claim result >= count

  2 * count
}

fn main() {
  rows: List<(u64, u32)> = [(101, 7), (102, 7), (103, 3)]
  var tracker = json.decode_saved<Tracker<u64>>(json.encode(Tracker<u64>.new()))
  report = tracker.advance(Grouping.of_rows(rows))
  Console.print("{report.events} {doubled(report.labels.size)}")
}
END

stet accept
stet release > release.log 2>&1 || { cat release.log; exit 1; }
test "$(out/main)" = "[1 appeared, 2 appeared] 4"

# A release proves its program's one claim, and none of ours. Those would be proved afresh for the
# user's types, so one that passes for every type here could still fail for theirs.
if ! grep -q '^Proved  *1 claim\b' release.log; then
  echo "an importer has to prove some of the package's claims: $(grep '^Proved' release.log)"
  exit 1
fi
