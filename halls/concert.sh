#!/bin/sh
# Usage: halls/concert.sh CELL > concert.hall
#
# Describes a made-up concert hall of 46 x 28 x 18 m, with 125 blocks and 1,800 seats.
set -eu

awk -v cell="$1" '
  function block(x1, y1, z1, x2, y2, z2, absorption) {
    printf "block %.2f %.2f %.2f %.2f %.2f %.2f %.2f\n", x1, y1, z1, x2, y2, z2, absorption
  }

  function seat(name, x, y, z) { printf "seat %s %.2f %.2f %.2f\n", name, x, y, z }

  BEGIN {
    print "size 46 28 18\ncell " cell "\nsource 5.5 13 2.6"
    print "wall front 0.08\nwall back 0.35\nwall left 0.12\nwall right 0.12"
    print "wall floor 0.2\nwall ceiling 0.1"

    print "# The stage, and 30 canopy panels"
    block(0, 0, 0, 9, 28, 1.1, 0.1)
    for (i = 0; i < 5; i++) for (j = 0; j < 6; j++) {
      x = 1 + 2.2 * i; y = 4.2 + 3.4 * j; z = 10 + 0.5 * i + 0.2 * (j < 3 ? j : 5 - j)
      block(x, y, z, x + 1.6, y + 2.6, z + 0.3, 0.05)
    }

    print "# 43 raked rows"
    for (row = 0; row < 43; row++) {
      x = 11 + 0.8 * row; z = 0.3 + 0.09 * row
      block(x, 2, 0, x + 0.8, 26, z, 0.6)
      for (n = 0; n < 34; n++) seat("stalls-" row + 1 "-" n + 1, x + 0.4, 2.8 + 0.68 * n, z + 1.2)
    }

    print "# The rear balcony, and two levels of side balconies, each with a parapet"
    for (row = 0; row < 6; row++) {
      x = 40 + row; z = 8.6 + 0.4 * row
      block(x, 0, 8, x + 1, 28, z, 0.55)
      for (n = 0; n < 35; n++) seat("rear-" row + 1 "-" n + 1, x + 0.5, 2.1 + 0.7 * n, z + 1.2)
    }
    block(39.7, 3, 8, 40, 25, 9.5, 0.1)
    for (level = 0; level < 2; level++) for (side = 0; side < 2; side++) {
      z = 6.5 + 4.5 * level
      block(12, 25 * side, z, 40, 25 * side + 3, z + 0.5, 0.45)
      block(12, side ? 25 : 2.7, z, 40, side ? 25.3 : 3, z + 1.4, 0.1)
      for (n = 0; n < 32; n++) {
        seat((side ? "right-" : "left-") level + 1 "-" n + 1, 13 + 0.84 * n, side ? 26.2 : 1.8, z + 1.7)
      }
    }

    print "# Pilasters and ceiling beams"
    for (i = 0; i < 12; i++) {
      x = 2.5 + 3.6 * i
      block(x, 0, 0, x + 0.6, 0.5, 18, 0.06)
      block(x, 27.5, 0, x + 0.6, 28, 18, 0.06)
      block(x, 0, 17, x + 0.6, 28, 18, 0.08)
    }
  }
'
