#!/bin/sh
# Surveys rooms that have thousands of overlapping boxes, each in five seconds at most.
set -e

# Reads boxes, as six numbers to a line.
write_plan() {
  awk 'BEGIN { print "thickness 30\nground -15\nroom heated Hall" }
    { printf "box x %d..%d y %d..%d z %d..%d\n", $1, $2, $3, $4, $5, $6 }' > plan
}

# Takes any options. A busy machine gets three tries.
survey() {
  for try in 1 2 3; do
    if timeout 5 "$PROGRAM" "$@" plan > report; then return; fi
  done
  echo "$shape failed or took more than five seconds, $try times"
  exit 1
}

# Takes the area of the walls, of the floor, and of the walls and the ceiling together.
expect_areas() {
  cat > expected <<END
 outdoors $1 - $2 - $3
 soil - $2 - - $2
END
  sed -n 4,5p report | tr -s ' ' | diff expected -
  test "$(tail -n 1 report)" = 'No enclosed voids.'
}

# A hall with a hipped roof. Takes its number of steps.
hall() {
  awk -v steps="$1" 'BEGIN {
    for (i = 1; i <= steps; i++) print -i, 900 + i, -i, i, 0, 301 + steps - i
  }'
}

# Takes the width of a step.
dome() {
  awk -v step="$1" 'BEGIN {
    for (a = step; a < 2000; a += step) for (b = step; a * a + b * b < 4000000; b += step)
      print -a, a, -b, b, 0, int(sqrt(4000000 - a * a - b * b))
  }'
}

shape='the hall'
hall 1500 | write_plan
survey
expect_areas 1584.6000 1170.0000 2754.6000

shape='the dome'
dome 15 | write_plan
survey
expect_areas 2500.5480 1245.0600 3745.6080
