#!/bin/sh
# A run that's stopped by a signal ends by that signal, quietly, and leaves the last results alone.
set -eu

# The extra seats soon give a draft something to hold.
cp "$(dirname "$0")/../halls/shoebox.hall" crowded.hall
seq -f 'seat s%g 5 11 3' 200 >> crowded.hall
"$PROGRAM" crowded.hall out --steps 10 > /dev/null
cp -R out expected

# The empty ones that try the folder at the start don't count.
wait_for_temporary_file() {
  tries=0
  until [ -s out/.pressure.csv.* ]; do
    test "$tries" -lt 6000
    sleep 0.01
    tries=$((tries + 1))
  done
}

# Usage: check SIGNAL STATUS HOW_TO_WAIT HALL OPTION...
check() {
  signal=$1
  expected_status=$2
  how_to_wait=$3
  hall=$4
  shift 4
  echo "$signal after $how_to_wait: $*"

  # A shell starts a background job with SIGINT ignored.
  env --default-signal "$PROGRAM" "$hall" out "$@" > printed.txt 2>&1 &
  run=$!
  $how_to_wait
  kill "-$signal" "$run"
  status=0
  wait "$run" || status=$?
  test "$status" -eq "$expected_status"
  test ! -s printed.txt
  diff -r out expected
}

# Slabs save the pressures as they simulate.
check TERM 143 wait_for_temporary_file crowded.hall --steps 200000 -j 1
check TERM 143 wait_for_temporary_file crowded.hall --steps 200000 -j 4
check INT 130 wait_for_temporary_file crowded.hall --steps 200000
check HUP 129 wait_for_temporary_file crowded.hall --steps 200000
check TERM 143 "sleep 0.5" crowded.hall --steps 200000 -j 1 --no-pressure
check INT 130 "sleep 0.5" crowded.hall --steps 200000 --no-pressure

# The other solvers simulate first.
check TERM 143 "sleep 0.5" crowded.hall --steps 200000 --plain
check TERM 143 "sleep 0.5" crowded.hall --steps 200000 --tile 32x32x32

# This hall is quick to simulate, and takes over a second to save.
printf 'size 2 2 2\ncell 1\nsource 0 0 0\nseat A 1 1 1\n' > tiny.hall
check TERM 143 wait_for_temporary_file tiny.hall --steps 3000000 --plain
check TERM 143 wait_for_temporary_file tiny.hall --steps 3000000 --tile 2x2x2
check INT 130 wait_for_temporary_file tiny.hall --steps 3000000 --plain
check HUP 129 wait_for_temporary_file tiny.hall --steps 3000000 --tile 2x2x2
