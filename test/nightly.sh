#!/bin/sh
# Releases a copy of the nightly job in a new project, and runs it with real files and processes.
set -eu

. test/share/project.sh

# Users copy the nightly job, so it's set up just as README.md says.
start_project
sed 's|^import regroup|import local/regroup|' "$package/nightly/main.stet" > src/main.stet
stet needs src/main.stet --fix
stet accept
stet release
printf 'item,group\na,7\nb,7\nc,7\nd,3\ne,3\nf,3\n' > rows.csv
out/main 1 rows.csv | grep -x "1 appeared"

# Its output hits a full disk, and the retry still has the move.
printf 'item,group\na,7\nb,7\nc,3\nd,3\ne,3\nf,3\n' > rows.csv
if out/main 2 rows.csv > /dev/full; then
  echo "the nightly job succeeded though its output was lost"
  exit 1
fi
cp segments.json second.json
out/main 2 rows.csv | grep -x "c moved from 1 to 2"
cmp second.json segments.json

# Twenty real processes start a run together, each with its own new group.
for job in $(seq 20); do { cat rows.csv; echo "new$job,9"; } > "rows$job.csv"; done
for job in $(seq 20); do
  { out/main 3 "rows$job.csv" >> published.log 2>> refused.log && echo "$job" >> winners.log; } &
done
wait
test "$(wc -l < winners.log)" -eq 1
test "$(grep -c 'group 9 has label' published.log)" -eq 1
test "$(grep -c 'run 3 was saved with other groups' refused.log)" -eq 19
grep -q "\"new$(cat winners.log)\"" segments.json

# It mustn't save over a file that holds more than it understands, such as a later version's.
sed 's/"label":1,/&"name":"loyal",/' segments.json > later.json
cp later.json segments.json
if out/main 4 rows.csv || ! cmp later.json segments.json; then
  echo "the nightly job didn't refuse a file with an unknown field"
  exit 1
fi

# A million items, which all change sides on the second night. Its repeat is the same to the byte.
rm segments.json
seq 0 999999 | awk 'BEGIN { print "item,group" } { print "c" $1 "," $1 % 200000 }' > first.csv
seq 0 999999 | awk 'BEGIN { print "item,group" } { print "c" $1 "," int($1 / 5) }' > second.csv
out/main 1 first.csv > night.log
out/main 2 second.csv > night.log
test "$(grep -c ' moved from ' night.log)" -eq 1000000
out/main 2 second.csv | cmp - night.log
