#!/bin/sh
# Has 100,000 workers join and leave at once, among a million points. A change takes a few times
# as long as dividing among them, and would take thousands of times as long if each joiner or leaver
# cost a pass over the points or the tree. The limit lies between those, to allow for a busy machine.
# It also holds for listing every worker's neighbors, with and without wrapping. Writing and reading
# the layout gets one second.
set -eu
work=$(mktemp -d)
trap 'rm -rf "$work"' EXIT

stet build bench/main.stet -o "$work/bench"
"$work/bench" 1000000 100000 > "$work/times.txt"
cat "$work/times.txt"
awk -F': ' '
  $1 == "divide" { limit = 30 * $2 + 1000 }
  / ms$/ && $2 + 0 > limit { print $1 " took too long"; exit 1 }
  /^writing and reading/ && $2 + 0 > 1000 { print $1 " took too long"; exit 1 }
' "$work/times.txt"
grep -q "^they join again: " "$work/times.txt"
