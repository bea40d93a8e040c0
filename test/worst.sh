#!/bin/sh
# Ranks the concert hall's 1,800 seats with the built program, and checks each ranking against
# measures.csv.
set -eu

"$(dirname "$0")/../halls/concert.sh" 0.25 > concert.hall

# Usage: check MEASURE COLUMN SIGN, where SIGN is 1 if a higher figure is worse.
check() {
  # That's enough steps for some seats' clarity, and not for others'.
  "$PROGRAM" concert.hall out --steps 1200 --worst "$1" > ranked.txt 2> warned.txt
  awk -v column="$2" -v sign="$3" '
    FNR == 1 { next }
    NR == FNR { split($0, cells, ","); figures[cells[1]] = cells[column]; next }
    {
      own = figures[$1]
      if (seen[$1]++ || (FNR > 2 && own != "" && (above == "" || sign * own > sign * above))) {
        print "out of place: " $0
        failed = 1
      }
      above = own
    }
    END { for (seat in figures) if (!seen[seat]) failed = 1; exit failed || FNR != 1801 }
  ' out/measures.csv ranked.txt
}

check gap 4 1
test ! -s warned.txt
check echo 6 1
test ! -s warned.txt
check clarity 7 -1
lacking=$(grep -c ',$' out/measures.csv)
test "$lacking" -lt 1800
echo "hall-echo: $lacking seats have no clarity figure, and more --steps may give it" | diff - warned.txt
