#!/bin/sh
# Works out the heat loss of 18,000 rooms in three seconds at most, with 2,000 `u` lines and 2,000
# upgrades that each box one building. The rooms are in many small buildings, and then in a few
# large ones that each have many of those lines.
set -e
. "$(dirname "$0")/timing.sh"

# Takes the number of buildings, and how many rooms high, wide and deep each is.
write_plan() {
  awk -v buildings="$1" -v floors="$2" -v wide="$3" -v deep="$4" 'BEGIN {
    print "thickness 30\nground -10"
    print "temperature heated 20\ntemperature outdoors 0\ntemperature soil 10"
    print "u walls outdoors 9\nu ceiling outdoors 1\nu floor soil 0.5\nu windows outdoors 5"
    print "u walls rooms 2\nu floor rooms 1"
    for (b = 0; b < buildings; b++) {
      x0 = (b % 48) * (520 * wide + 3000) + (7 * b) % 1000
      y0 = int(b / 48) * (420 * deep + 3000) + (11 * b) % 1000
      z0 = (37 * b) % 2250
      x1 = x0 + 520 * wide; y1 = y0 + 420 * deep
      site = sprintf("x %d..%d y %d..%d", x0 - 500, x1 + 500, y0 - 500, y1 + 500)
      printf "ground %d %s\n", z0 - 10, site
      boxes[b] = sprintf("%s z %d..%d", site, z0, z0 + 330 * floors)
      for (f = 0; f < floors; f++) for (i = 0; i < wide; i++) for (j = 0; j < deep; j++) {
        x = x0 + 520 * i; y = y0 + 420 * j; z = z0 + 330 * f
        printf "room heated R%d-%d-%d-%d\n", b, f, i, j
        printf "box x %d..%d y %d..%d z %d..%d\n", x, x + 500, y, y + 400, z, z + 300
        if (j == 0) printf "window x %d..%d y %d z %d..%d\n", x, x + 100, y, z + 100, z + 200
        if ((f + i + j) % 2) print "temperature 20.1"
      }
    }
    for (n = 0; n < 2000; n++) {
      box = boxes[n % buildings]; u = 0.5 + int(n / buildings) / 100
      printf "u walls outdoors 1.5 %s\n", box
      printf "upgrade walls outdoors %.2f %s price %d Job %d\n", u, box, 1 + (n * 7) % 90, n
    }
  }' > campus
}

# Takes any more options.
heat_loss() { run_within 3 'the campus' --heat "$@" campus; }

# Takes the outer walls' loss, and what all the upgrades save together.
expect_watts() {
  test "$(grep -c '^  R' report)" = 18000
  test "$(grep -c '^  Job ' report)" = 2000
  test "$(awk '$1 == "outdoors" { print $2 }' report)" = "$1"
  test "$(awk '$1 == "Job" { so_far = $NF } END { print so_far }' report)" = "$2"
}

# Each building has 159 square meters of outer wall, 53 of them in rooms at 20.1 degrees. That's
# 3,185.3 watts for each unit of U-value, which is 1.5 today and 0.5 after the upgrades.
write_plan 2000 1 3 3
heat_loss
expect_watts 9555900 6370600

# Each building has 2,530 square meters of outer wall, half of them in rooms at 20.1 degrees.
write_plan 40 5 10 9
heat_loss
expect_watts 3043590 2029060

# One building has a fortieth of that, and 50 of the upgrades.
heat_loss --only R7-
test "$(sed -n 2p report)" = "Only rooms that begin with 'R7-': 450 of 18000."
test "$(grep -c '^  R' report)" = 450
test "$(grep -c '^  Job ' report)" = 50
test "$(awk '$1 == "outdoors" { print $2 }' report)" = 76090
test "$(awk '$1 == "Job" { so_far = $NF } END { print so_far }' report)" = 50727
