#!/bin/sh
# The warning about absorption comes before the simulation, so that a long run can still be stopped.
set -eu

printf 'size 40 24 17\ncell 0.25\nsource 5 11 2\nseat a 20 11 2\nwall back 1\n' > open.hall

for division in "" "--plain" "--tile 32x32x32"; do
  # This would take minutes. The division is several arguments, so it isn't quoted.
  rm -f warned.txt
  "$PROGRAM" open.hall out --steps 2000000 $division 2> warned.txt &
  run=$!
  tries=0
  until [ -s warned.txt ] || [ "$tries" -eq 1000 ]; do
    sleep 0.01
    tries=$((tries + 1))
  done

  kill "$run"
  wait "$run" || true
  grep -q '^hall-echo: open.hall:5: a surface' warned.txt
  test ! -e out/arrivals.csv
done
