#!/bin/sh
# Runs the benchmarks, which check their replies, on real threads. A lost wake or a missed deadlock
# would hang them.
set -e

folder=$(mktemp -d)
trap 'rm -rf "$folder"' EXIT

stet build bench/main.stet -o "$folder/bench"
timeout 120 "$folder/bench" 10000 > "$folder/times"
test "$(grep -c ' ns$' "$folder/times")" = 7

stet build bench/studio.stet -o "$folder/studio"
timeout 120 "$folder/studio" 8000 > "$folder/times"
test "$(grep -c ' ms$' "$folder/times")" = 4

stet build tests/rallies/main.stet -o "$folder/rallies"
timeout 120 "$folder/rallies"

stet build tests/retries/main.stet -o "$folder/retries"
timeout 120 "$folder/retries"

stet build tests/quick_feed/main.stet -o "$folder/quick_feed"
timeout 120 "$folder/quick_feed"

stet build tests/two_homes/main.stet -o "$folder/two_homes"
timeout 120 "$folder/two_homes"

# If any move looked through the waiting posts, a million of them would take too long.
stet build bench/posts.stet -o "$folder/posts"
timeout 120 "$folder/posts" > "$folder/times"
test "$(grep -c ' [mn]s$' "$folder/times")" = 9

# The same goes for a million urgent posts among a million ordinary ones.
stet build bench/urgent.stet -o "$folder/urgent"
timeout 120 "$folder/urgent" > "$folder/times"
test "$(grep -c ' ms$' "$folder/times")" = 4
