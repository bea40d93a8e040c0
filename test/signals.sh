#!/bin/sh
# A run that's stopped by a signal ends by that signal, quietly, and leaves the last results alone.
set -eu

hall="$(dirname "$0")/../halls/shoebox.hall"
"$PROGRAM" "$hall" out --steps 10 > /dev/null
cp -R out expected

for threads in 1 4; do
  "$PROGRAM" "$hall" out --steps 2000000 -j "$threads" > printed.txt 2>&1 &
  run=$!

  # Wait for its temporary file.
  tries=0
  while [ "$(ls -A out | wc -l)" -eq 3 ] && [ "$tries" -lt 300 ]; do
    sleep 0.1
    tries=$((tries + 1))
  done

  kill -TERM "$run"
  status=0
  wait "$run" || status=$?
  test "$status" -eq 143
  test ! -s printed.txt
  diff -r out expected
done
