#!/bin/sh
# Runs the benchmark, which checks each reply, on real threads. A lost wake or a missed deadlock
# would hang it.
set -e

folder=$(mktemp -d)
trap 'rm -rf "$folder"' EXIT

stet build bench/main.stet -o "$folder/bench"
timeout 120 "$folder/bench" 10000 > "$folder/times"
test "$(grep -c ' ns$' "$folder/times")" = 7
