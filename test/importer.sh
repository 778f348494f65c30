#!/bin/sh
# Adds the package to a new project, as a user would, and releases a program that uses it.
set -eu

package=$PWD
folder=$(mktemp -d)
trap 'rm -rf "$folder"' EXIT
cd "$folder"
stet new . tool empty
stet add "$package" local/regroup

cat > src/main.stet <<'END'
import json
import local/regroup { Grouping, Tracker }

// Unsigned ids, as a database gives them. The package's own proofs use other types.
fn main() {
  rows: List<(u64, u32)> = [(101, 7), (102, 7), (103, 3)]
  var tracker = json.decode_saved<Tracker<u64>>(json.encode(Tracker<u64>.new()))
  Console.print("{tracker.advance(Grouping.of_rows(rows)).events}")
}
END

stet accept
stet release
test "$(out/main)" = "[1 appeared, 2 appeared]"
