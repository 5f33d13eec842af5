#!/bin/sh
# Surveys 18,000 rooms in two seconds at most, with and without roofs. They are in 2,250 buildings
# of eight rooms around a shaft, and each building has a level and a terrace of its own.
set -e
. "$(dirname "$0")/timing.sh"

write_plan() {
  awk -v roofs="$1" 'BEGIN {
    print "thickness 30"
    print "ground -10"
    for (b = 0; b < 2250; b++) {
      x0 = (b % 48) * 4500 + (7 * b) % 1000
      y0 = int(b / 48) * 4200 + (11 * b) % 1000
      z = (37 * b) % 2250
      printf "ground %d x %d..%d y %d..%d\n", z - 10, x0 - 500, x0 + 2000, y0 - 500, y0 + 1700
      for (i = 0; i < 3; i++) for (j = 0; j < 3; j++) {
        if (i == 1 && j == 1) continue
        x = x0 + 520 * i; y = y0 + 420 * j
        printf "room heated R%d-%d-%d\n", b, i, j
        printf "box x %d..%d y %d..%d z %d..%d\n", x, x + 500, y, y + 400, z, z + 300
      }
      if (roofs) printf "cover x %d..%d y %d..%d z %d\n", x0, x0 + 1540, y0, y0 + 1240, z + 330
    }
  }' > campus
}

# Takes any options.
survey() { run_within 2 'the campus' "$@" campus; }

# Each building has 162 square meters of outer wall, 54 around its shaft, and 160 overhead.
write_plan 0
survey
test "$(grep -c '^  well .* next to ' report)" = 2250
grep -q '^No enclosed voids' report
grep -A 1 '^All heated rooms' report | tr -s ' ' | grep -q '^ outdoors 486000.0000 - 360000.0000 '

write_plan 1
survey
test "$(grep -c '^  void .* next to ' report)" = 2250
test "$(grep -c '^  well ' report)" = 0
grep -A 1 '^All heated rooms' report | tr -s ' ' | grep -q '^ outdoors 364500.0000 - 360000.0000 '

# One building keeps its own void, and the others' are counted.
grep ' next to R7-' report > expected
echo 'Elsewhere on the site: voids 2249, wells 0.' >> expected
survey --only R7-
tail -n 2 report | diff expected -
test "$(grep -c '^R' report)" = 8
