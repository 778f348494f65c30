#!/bin/sh
# Runs the two examples in README.md, each in a new project, and checks that they print what it shows.
set -eu

. test/share/project.sh

# Prints a fenced block of README.md, given its section's heading and its number in that section.
block() {
  awk -v heading="## $1" -v wanted="$2" '
    /^## / { is_in_section = $0 == heading }
    is_in_section && /^```/ { fences += 1; next }
    is_in_section && fences == 2 * wanted - 1 { print; is_found = 1 }
    END { exit !is_found }
  ' "$package/README.md"
}

run_block() {
  commands=$(block "$1" "$2")
  printf '%s\n' "$commands" | sed 's|PATH/TO/regroup|"$package"|' > "$folder/commands.sh"
  . "$folder/commands.sh"
}

expect_block() {
  block "$1" "$2" > "$folder/shown.txt"
  diff "$folder/shown.txt" "$folder/printed.txt"
}

mkdir "$folder/first" && cd "$folder/first"
run_block "A first program" 3
block "A first program" 1 > src/main.stet
stet run > "$folder/printed.txt"
expect_block "A first program" 2

mkdir "$folder/nightly" && cd "$folder/nightly"
run_block "The nightly job" 1
run_block "The nightly job" 2 > "$folder/printed.txt"
expect_block "The nightly job" 3
run_block "The nightly job" 4 > "$folder/printed.txt"
expect_block "The nightly job" 5
