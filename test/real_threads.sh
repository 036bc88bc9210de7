#!/bin/sh
# Runs the test programs in tests/, and then the benchmarks, on real threads. Each checks its own
# answers, and a lost wake or a missed deadlock would hang it.
set -e

folder=$(mktemp -d)
trap 'rm -rf "$folder"' EXIT

# Usage: run SOURCE [ARGUMENT]...
run() {
  stet build "$1" -o "$folder/program"
  shift
  timeout 120 "$folder/program" "$@" > "$folder/output"
}

# Usage: expect_times COUNT UNIT, where UNIT is a pattern.
expect_times() {
  test "$(grep -c " $2\$" "$folder/output")" = "$1"
}

for program in tests/*/main.stet; do
  run "$program"
done

run bench/main.stet 10000
expect_times 7 ns

run bench/studio.stet 8000
expect_times 4 ms

# If any move looked through the waiting posts, a million of them would take too long.
run bench/posts.stet
expect_times 9 '[mn]s'

# The same goes for a million urgent posts among a million ordinary ones.
run bench/urgent.stet
expect_times 4 ms
