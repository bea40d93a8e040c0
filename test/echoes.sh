#!/bin/sh
# Checks the built program's arrivals against geometry, in a hall of two million cells.
#
# The source and the seat are 6 m apart, and both 4.125 m above a rigid floor and 7.875 m below a
# ceiling that reflects 80% of the pressure head on. The other walls are too far to be heard in time.
# Each echo comes from the source's mirror image, and its pressure falls off as 1 / distance.
set -eu

cat > mirror.hall <<'END'
size 50 50 12
cell 0.25
wall ceiling 0.36
source 22 25 4
seat A 28 25 4
END
"$PROGRAM" mirror.hall out --steps 200 --arrivals 3 > /dev/null

awk -F, '
  function expect(rise, admittance,    distance, cosine, reflection, time, level) {
    distance = sqrt(6 * 6 + rise * rise)
    cosine = rise / distance
    reflection = admittance ? (cosine - admittance) / (cosine + admittance) : 1
    time = distance / 0.343
    level = 20 * log(reflection / distance) / log(10)
    if (($2 - time) ^ 2 > 0.5 ^ 2 || ($3 - level) ^ 2 > 0.5 ^ 2) {
      print "expected " time " ms and " level " dB, but got " $0
      failed = 1
    }
  }
  NR == 2 { expect(0, 0) }
  NR == 3 { expect(2 * 4.125, 0) }
  NR == 4 { expect(2 * 7.875, 1 / 9) }
  END { exit failed || NR != 4 }
' out/arrivals.csv

# No echo is due here before 110 ms, so only the grid's ripple follows the direct sound.
printf 'size 40 40 40\ncell 0.25\nsource 20 20 20\nseat near 22 20 20\n' > open.hall
"$PROGRAM" open.hall out --steps 230 > printed.txt
echo 'near     6.1 ms  -6.1 dB' | diff - printed.txt
test "$(wc -l < out/arrivals.csv)" -eq 2
