#!/bin/sh
# Surveys 40 buildings of five floors, each with 49 rooms around a shaft, under an attic.
# The buildings are staggered, so that they share no grid.
set -e

awk 'BEGIN {
  print "thickness 30"
  print "ground -10"
  for (b = 0; b < 40; b++) {
    x0 = 50000000 + (b % 8) * 9000 + 7 * b
    y0 = 600000000 + int(b / 8) * 9000 + 11 * b
    for (f = 0; f < 5; f++) for (i = 0; i < 10; i++) for (j = 0; j < 5; j++) {
      if (i == 4 && j == 2) continue
      x = x0 + 520 * i; y = y0 + 420 * j; z = 330 * f
      printf "room heated R%d-%d-%d-%d\n", b, f, i, j
      printf "box x %d..%d y %d..%d z %d..%d\n", x, x + 500, y, y + 400, z, z + 300
      if (j == 0) printf "window x %d..%d y %d z %d..%d\n", x, x + 100, y, z + 100, z + 200
    }
    printf "room unheated Attic %d\n", b
    printf "box x %d..%d y %d..%d z 1650..1900\n", x0, x0 + 5180, y0, y0 + 2080
  }
}' > campus

"$PROGRAM" campus > report

# Each floor has 420 square meters of outer wall, 10 of them windows, 54 around its shaft, and 980
# underfoot and overhead.
cat > expected <<END
All heated rooms walls floor ceiling windows total
 outdoors 82000.0000 - - 2000.0000 84000.0000
 soil - 39200.0000 - - 39200.0000
 voids 10800.0000 - - - 10800.0000
 unheated rooms - - 39200.0000 - 39200.0000
END
grep -A 4 '^All heated rooms' report | tr -s ' ' | diff expected -
test "$(grep -c ' lies within ' report)" = 40

"$PROGRAM" --pieces campus > pieces
test "$(grep -c ',window,' pieces)" = 2000
