# Reviews

## 2027-01-09, at 58dfca9
**No bug found.**

### What was tried
- About 1,950 random plans, against a new cell-by-cell model written for this review. The report,
  the CSV and `--heat` all matched, with and without `--only`. About 490 had voids, and 1,250 wells.
- The limits: lengths and a thickness of 1,000,000,000, and the highest price, U-value and
  difference in temperature. Badly written numbers were refused.
- Names with quotes, formulas, numbers, accents and wide letters, and names such as `outdoors`.
  An `--only` text that's empty, missing, not UTF-8 or like an option.
- A plan given twice, through a link, with CR LF and a byte-order mark, or as UTF-16. The program's
  own output as its input, and closed input and output.
- 18,000 rooms on a grid of 160,000 ground levels, on 2,000 nested ones, under one attic, and with
  2,000 upgrades that have no box. A dome of 15,700 boxes, and a hall with 10,000 skylights. None
  took three seconds. The nested levels took the most memory, 1.3 GB.

### For the owner to decide
Each of these follows the rules as they're written, but could mislead a user. The likeliest to do
harm comes first. "The office" is examples/office.plan.

1. **A sunken yard that's measured to the outside of a wall leaves that wall buried.** The strip
   under the wall keeps the site's level, so it's soil. This plan has no wall or window that faces
   outdoors, and gives no warning. With `y -900..0`, the south wall's 12.5 m² do. Should a window
   that faces soil be pointed out, or soil that's no thicker than a wall count as wall?

       thickness 30
       ground 250
       ground -15 x -500..1000 y -900..-30
       room heated Office
         box x 0..500 y 0..400 z 0..250
         window x 100..300 y 0 z 100..200

2. **A cover can turn a whole floor or ceiling into a junction, which loses no heat.** Give the
   office `ground -45` and `u floor outdoors 0.7`, and its floor loses 350 W. Add the slab
   `cover x 0..500 y 0..400 z -20`, and it loses nothing, since the cube no longer fits under it.
   Two roof covers, at `z 270` and `z 290`, drop the ceiling's 600 W in the same way. The report
   shows the junction, but `--heat` doesn't. Should it say how much area it left out?
3. **A box that's put after an upgrade's price becomes part of its name.** In the office,
   `upgrade walls outdoors 0.25 price 120 x 0..500 y 400..430 z 0..250 North cladding` treats all
   43 m² for 5,160, in place of 12.5 m² for 1,500. Only the odd name shows it. Should it be refused?
4. **A shaft that's no wider than the thickness isn't pointed out.** One of 50 × 200 cm between two
   rooms is a well at `thickness 30`. At `thickness 60` it's wall, and the report ends "No enclosed
   voids." So one thick wall anywhere on a campus hides its narrow shafts.
5. **A `u` line whose box matches nothing is ignored without a word.** In the office,
   `u walls outdoors 0.2 x 0..500 y 401..430 z 0..250` misses the inside face by 1 cm, and the wall
   keeps its 1.5. Should `--heat` point out such lines?
6. **`--only Office --only Lab` gives just Lab.** The report says so on its second line, but the CSV
   doesn't. Should a second `--only` be refused?
7. **A line can be lost or cut short unnoticed.** A window after a comment that ends in a lone CR is
   part of the comment. A file that's cut off in its last number, as `z 0..25` for `z 0..250`, is
   accepted.
8. **The row `other heated rooms`** is still the open question in NOTES.md. It works as described
   there. With it, a building's "whole loss" includes heat that never leaves the campus, so it can't
   be read as that building's share of the loss to outdoors, soil, voids and unheated rooms.

## 2027-01-09, at 4415c16
**Two bugs found.** Both take minutes where a second or two would do. No wrong figure was found.

### Bugs
README.md says that a room's boxes may overlap, and a plan can only give a slope or a curve as
steps. Times are for the release build, on four cores.

1. **A hall with a hipped roof takes over six minutes, if its boxes overlap.** This one is 39 × 30 m,
   with its roof in 1 cm steps. Each of its 1,500 boxes starts at the floor.

       awk 'BEGIN { print "thickness 30\nground -15\nroom heated Hall"
         for (i = 1; i <= 1500; i++)
           printf "box x %d..%d y %d..%d z 0..%d\n", -i, 900 + i, -i, i, 1801 - i }' > hall.plan
       walls hall.plan

   - **Right:** the report in a second or two. The same hall takes 1.6 s as stacked layers, where
     each box but the last starts 1 cm under its own top.
   - **Seen:** the very same report, after 6 min 21 s of silence. Smaller halls are slow too: one of
     19 × 10 m, with 500 steps, takes 30 s in place of 0.8 s. A gable roof of 750 steps takes 0.3 s.
2. **A dome takes over two minutes, if its boxes overlap.** This one is 40 m wide, in 15 cm steps,
   and has 13,834 boxes around its center.

       awk 'BEGIN { print "thickness 30\nground -15\nroom heated Dome"
         for (x = 15; x < 2000; x += 15) for (y = 15; x * x + y * y < 3999999; y += 15)
           printf "box x %d..%d y %d..%d z 0..%d\n", -x, x, -y, y,
             sqrt(4000000 - x * x - y * y) }' > dome.plan
       walls dome.plan

   - **Right:** the report in about a second. The same dome takes 0.8 s as 55,336 columns that
     don't overlap.
   - **Seen:** the very same report, after 2 min 40 s. It takes 36 s in 20 cm steps, and 11 s in
     25 cm steps. Try it apart from the hall: after 150 s it had used 22 MB, and the hall 608 MB.

### What else was tried
- 1,500 random buildings of real size, with walls just under, at and over the thickness. About 980
  had voids, and 1,360 wells. Each was mirrored, and turned two ways, with its rooms shuffled and
  cut into two boxes, its windows and covers listed twice, and one more cover far away. The areas,
  watts, upgrades, voids and wells never changed.
- Large plans of other shapes, which took four seconds at most: a building at an angle, 200 stepped
  roofs of covers, a tower of 100 floors, a round silo, a roof with 10,000 `u` lines and upgrades,
  and 90,000 uneven rooms with garages and tunnels.
- Three that were slow, but under a minute. A hall on 160,000 uneven ground levels took 21 s. One
  garage under 16,900 uneven rooms took 9 s and 1.5 GB, against 0.9 s without the garage. Under
  32,400 it took 42 s and 2.9 GB.
- Room numbers such as `1E5`, `1/2` and `(101)`, names that look alike, and invisible characters.
  Signs, commas and spaces in numbers. A plan from a pipe, a slow reader of the output, and one
  core in place of four.

### For the owner to decide
These are besides the eight above, and the likeliest to do harm comes first. "The office" is
examples/office.plan.

1. **`u floor rooms` and `u ceiling rooms` can't differ without a box, and the later one silently
   replaces the other.** README.md's rule implies it, but it's the natural way to describe a bare
   floor over a cellar and an insulated loft. Add these lines to the office, and its floor loses
   60 W, where the user meant 600 W. Swap the `u` lines, and its ceiling loses 600 W in place of
   60 W. Likewise `upgrade ceiling rooms 0.1 price 30 Loft` treats and prices the floor too, 40 m²
   in place of 20 m². Should a plan with both lines be refused, or each apply to its heated side?

       temperature unheated 5
       room unheated Cellar
         box x 0..500 y 0..400 z -250..-20
       room unheated Attic
         box x 0..500 y 0..400 z 270..450
       u floor rooms 2
       u ceiling rooms 0.2

2. **A price with a space in it is read as its first digits.** In the office,
   `price 1 200 Double glazing` is a price of 1 for "200 Double glazing". It costs 2 in place of
   2,400, and goes from last in the ranking to first. `1,200` is refused. Should this be too?
3. **A wall or floor that's 1 cm over the thickness becomes outdoors, with no warning.** Give the
   office `u floor outdoors 1` and a heated room of its size above it. With that room's floor at
   `z 280` the whole loss is 4,280 W, and at `z 281` it's 5,380 W. One such wall beside a shaft also
   opens it to the side, so that a roofed shaft is neither a void nor a well, and the report ends
   "No enclosed voids." Should rooms that face each other across a little more than the thickness
   be pointed out?
4. **`--only` misses names that look the same but are typed differently.** Of `Büro 1`, a `Büro 2`
   whose ü is a u and an accent, and a `Büro 3` with a no-break space, `--only 'Büro '` chooses just
   the first. The report says "1 of 3", and the CSV says nothing. Yet the two ways to write ü count
   as the same name when two rooms are compared.
5. **The CSV changes some names in ways that NOTES.md doesn't give.** `Parking,-1 Nord` becomes
   `Parking,'-1 Nord`, with the ' in the middle. `1-2` and `1/2` get one in front, though names
   that look like dates are said to stay as they are. A lookup by name would miss those rooms.
