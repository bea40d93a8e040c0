#!/bin/sh
# Usage: slow/concert.sh PROGRAM
#
# Runs the whole concert hall at both sizes, and checks that the default division saves the same
# bytes as the plain sweep, with and without pressure.csv. That takes a few minutes.
set -eu

work=$(mktemp -d)
trap 'rm -rf "$work"' EXIT

for run in 0.25:4800 0.1:3000; do
  "$(dirname "$0")/../halls/concert.sh" "${run%:*}" > "$work/hall"
  "$1" "$work/hall" "$work/plain" --steps "${run#*:}" --plain > "$work/plain.txt"
  "$1" "$work/hall" "$work/tiled" --steps "${run#*:}" > "$work/tiled.txt"
  diff -rq "$work/plain" "$work/tiled"
  cmp "$work/plain.txt" "$work/tiled.txt"
  "$1" "$work/hall" "$work/tiled" --steps "${run#*:}" --no-pressure > "$work/tiled.txt"
  test "$(diff -rq "$work/plain" "$work/tiled")" = "Only in $work/plain: pressure.csv"
  cmp "$work/plain.txt" "$work/tiled.txt"
  echo "${run%:*} m cells: the same"
done
