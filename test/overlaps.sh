#!/bin/sh
# Surveys rooms that have thousands of overlapping boxes, each in five seconds at most.
set -e
. "$(dirname "$0")/timing.sh"

# Reads boxes, as six numbers to a line.
write_plan() {
  awk 'BEGIN { print "thickness 30\nground -15\nroom heated Hall" }
    { printf "box x %d..%d y %d..%d z %d..%d\n", $1, $2, $3, $4, $5, $6 }' > plan
}

# Takes any options.
survey() { run_within 5 "$shape" "$@" plan; }

# Takes the area of the walls, of the floor, and of the walls and the ceiling together.
expect_areas() {
  cat > expected <<END
 outdoors $1 - $2 - $3
 soil - $2 - - $2
END
  sed -n 4,5p report | tr -s ' ' | diff expected -
  test "$(tail -n 1 report)" = 'No enclosed voids.'
}

# A hall with a hipped roof. Takes its number of steps.
hall() {
  awk -v steps="$1" 'BEGIN {
    for (i = 1; i <= steps; i++) print -i, 900 + i, -i, i, 0, 301 + steps - i
  }'
}

# Takes the width of a step.
dome() {
  awk -v step="$1" 'BEGIN {
    for (a = step; a < 2000; a += step) for (b = step; a * a + b * b < 4000000; b += step)
      print -a, a, -b, b, 0, int(sqrt(4000000 - a * a - b * b))
  }'
}

shape='the hall'
hall 1500 | write_plan
survey
expect_areas 1584.6000 1170.0000 2754.6000

shape='the dome'
dome 15 | write_plan
survey
expect_areas 2500.5480 1245.0600 3745.6080

# The same shapes as boxes that don't overlap, and a corridor at an angle in both ways.
hall_layers() {
  hall "$1" | awk '{ print $1, $2, $3, $4, ($6 > 301 ? $6 - 1 : 0), $6 }'
}

dome_columns() {
  dome "$1" | awk -v step="$1" '{
    print $1, $1 + step, $3, $3 + step, 0, $6; print $1, $1 + step, $4 - step, $4, 0, $6
    print $2 - step, $2, $3, $3 + step, 0, $6; print $2 - step, $2, $4 - step, $4, 0, $6
  }'
}

corridor() {
  awk -v steps="$1" 'BEGIN { for (i = 0; i < steps; i++) print i, i + 500, i, i + 500, 0, 300 }'
}

corridor_slices() {
  awk -v steps="$1" 'BEGIN {
    for (x = 0; x < steps + 499; x++)
      print x, x + 1, (x < 499 ? 0 : x - 499), (x < steps ? x : steps - 1) + 500, 0, 300
  }'
}

# Takes how many times to turn the boxes, so that x becomes z, and puts them in another order.
turned_and_shuffled() {
  awk -v turns="$1" '{
    for (n = 0; n < turns; n++) $0 = $3 " " $4 " " $5 " " $6 " " $1 " " $2
    print NR * 7919 % 10007, $0
  }' | sort -n | cut -d ' ' -f 2-
}

# Takes a shape with overlaps, the same without, and their size. However it's turned, both ways to
# cut it have to be quick, and to give the same pieces.
compare_cuts() {
  for turns in 0 1 2; do
    shape="$2, turned $turns times,"
    "$2" "$3" | turned_and_shuffled $turns | write_plan
    survey --pieces
    mv report expected

    shape="$1, turned $turns times,"
    "$1" "$3" | turned_and_shuffled $turns | write_plan
    survey --pieces
    cmp expected report
  done
}

compare_cuts hall hall_layers 700
compare_cuts dome dome_columns 25
compare_cuts corridor corridor_slices 3000
