#!/bin/sh
# Runs the built program, with its real threads and vector code, and checks that every way to divide
# the work saves the same bytes as the plain sweep.
set -eu

# Usage: check HALL STEPS DIVISION...
check() {
  hall=$1
  steps=$2
  shift 2
  "$PROGRAM" "$hall" plain --steps "$steps" --plain > plain.txt
  test "$(wc -l < plain/pressure.csv)" -eq "$((steps + 1))"
  if grep -q 'no arrivals' plain.txt; then
    echo "$hall: a seat heard nothing, so the comparison would show little"
    exit 1
  fi

  for division in "$@"; do
    rm -rf tiled
    # The division is several arguments, so it isn't quoted.
    "$PROGRAM" "$hall" tiled --steps "$steps" $division > tiled.txt
    case $division in
      *--no-pressure) expected="Only in plain: pressure.csv" ;;
      *) expected= ;;
    esac
    test "$(diff -rq plain tiled 2>&1)" = "$expected" && cmp plain.txt tiled.txt ||
      { echo "$hall: $division differs"; exit 1; }
  done
}

# The spec's size: a million cells for a thousand steps.
check "$(dirname "$0")/../halls/shoebox.hall" 1000 \
  "" "-j 1" "-j 2 --depth 1" "-j 3 --depth 7" "-j 16" \
  "--tile 32x32x32 --depth 4" "--tile 53x29x11 --depth 5 -j 7" "--tile 999x999x999 --depth 2000"

# Many blocks and seats, with rows that are all solid.
"$(dirname "$0")/../halls/concert.sh" 0.25 > concert.hall
check concert.hall 600 "" "-j 3 --depth 4" "--no-pressure"

# Slabs whose rows are too long to unroll, and which pass through the cache in several strips.
cat > wide.hall <<'END'
size 70 403 60
cell 1
wall right 0.3
block 30 10 0 34 403 25 0.5
source 25 380 30
seat a 0 402 0
seat b 40 350 59
END
check wide.hall 161 "" "-j 1" "-j 2 --depth 3"

# No side is a multiple of a vector, and the tiles are as small as they can be.
cat > odd.hall <<'END'
size 37 7 5
cell 1
wall left 0.3
wall ceiling 1
block 15 0 0 17 5 3 0.2
source 16 6 1
seat a 0 0 0
seat b 15 6 1
seat c 16 6 1
seat d 37 7 5
END
check odd.hall 301 \
  "--tile 1x1x1 --depth 1" "--tile 1x1x1 --depth 3" "--tile 16x2x2 --depth 17 -j 4" \
  "--tile 5x3x2 --depth 300 -j 256" "--plain --no-pressure" "--tile 5x3x2 -j 3 --no-pressure"
