# Walls That Lose Heat

`walls` is a command for a maintenance team that's planning insulation. You describe a site's rooms
as boxes in a text file, which is called a plan. It works out exactly how much of each room's walls,
floor and ceiling faces outdoors, soil or another room, and points out spaces that may be forgotten
shafts. If you add temperatures and U-values, it also works out the heat loss, and which insulation
to buy first.

## A first run
This plan is [examples/cabin.plan](examples/cabin.plan). Its lengths are in centimeters.

    # A heated office with one window, and an unheated store behind a 20 cm wall.
    thickness 30
    ground -15

    room heated Office
      box x 0..500 y 0..400 z 0..250
      window x 100..300 y 0 z 100..200

    room unheated Store
      box x 520..720 y 0..400 z 0..250

From the project's folder, build the command once, and then run it on the plan:

    stet release -o out/walls
    out/walls examples/cabin.plan

It prints this report:

    Areas in square meters. Walls, floor and ceiling are net of windows.

    Office (heated)          walls    floor  ceiling  windows    total
      outdoors             33.0000        -  20.0000   2.0000  55.0000
      soil                       -  20.0000        -        -  20.0000
      unheated room Store  10.0000        -        -        -  10.0000
      whole surface        43.0000  20.0000  20.0000   2.0000  85.0000

    Store (unheated)         walls    floor  ceiling  windows    total
      outdoors             20.0000        -   8.0000        -  28.0000
      soil                       -   8.0000        -        -   8.0000
      heated room Office   10.0000        -        -        -  10.0000
      whole surface        30.0000   8.0000   8.0000        -  46.0000

    All heated rooms         walls    floor  ceiling  windows    total
      outdoors             33.0000        -  20.0000   2.0000  55.0000
      soil                       -  20.0000        -        -  20.0000
      voids                      -        -        -        -        -
      unheated rooms       10.0000        -        -        -  10.0000

    No enclosed voids.

So the office has 33 m² of wall that faces outdoors, besides its 2 m² window, and it shares 10 m² of
wall with the store. Before you rely on figures for a real site, read the [limits](#limits), and the
summary of [what's proved and what's tested](#whats-proved-and-whats-tested).

## The command
Three options change what it prints. `--only` goes with either of the others, but `--heat` can't be
used with `--pieces`.

    out/walls --pieces examples/annex.plan    # every piece of surface and its place, as CSV
    out/walls --heat examples/office.plan     # the heat loss in watts, and the upgrades ranked
    out/walls --only Lab examples/annex.plan  # just the rooms whose names begin with Lab

Give `-` in place of a file to read the plan from standard input. The command exits with 0 if all
went well, even if it found a shaft. It exits with 1 for a mistake in the plan, 2 for a bad command
line or a file that can't be read, and 3 if it couldn't write its output.

## Writing a plan
Lengths are whole centimeters, and x runs east, y north and z up. Measure each room **inside**, so
that the gaps between rooms are their walls. A line that starts with `#` is a comment.
[examples/annex.plan](examples/annex.plan) is a larger plan, with a slope, an attic and a shaft, and
[examples/annex.report](examples/annex.report) is its report.

| Line | Meaning |
|-|-|
| `thickness T` | The thickest wall, floor or ceiling. Faces up to T apart are paired, and a wider gap is air. Required. |
| `ground Z` | The site's ground level. Required. |
| `ground Z x A..B y C..D` | Another level for part of the site. Where these overlap, the last one wins. |
| `cover x … y … z …` | A roof, base slab, plinth or outer wall: two ranges and one number, on any axis. It may stand anywhere in the plan, and belongs to no room. The thickness has to be more than 0. |
| `room heated NAME`, `room unheated NAME` | Starts a room. The name is the rest of the line. |
| `box x A..B y C..D z E..F` | One box of that room. Its boxes have to be joined, and may overlap. Two rooms may touch, but not overlap. |
| `window x … y … z …` | Two ranges, and one number for the inside face that it's on. It may be a skylight. A window between two rooms can be listed by either or both. |

## The report
Each room gets a table, with a row for each thing that it faces. Areas are in square meters, and
walls, floor and ceiling are net of windows. Each part of a surface goes to the nearest thing that's
straight out from it, within the thickness. That can be `outdoors`, `soil`, a void or another room.
It can also be `itself`, across a partition inside one room, or `junction`, where it meets only the
end of another wall or floor.

The totals for all heated rooms follow. They leave out junctions, even where those are windows, and
whatever faces a heated room. Last comes the place of each void and well, with the rooms next to it.

## Voids and wells
Air is wherever a cube 1 cm wider than the thickness fits, so gaps up to the thickness count as
closed. A **void** is air that rooms, soil and covers close off from the sky.

A **well** is a space that rooms and covers wall in all around, whatever is above or below it: the
cube can't get off the site from there by sliding level. It's listed after the voids if a room faces
outdoors or soil inside it, and it changes no area, CSV line or exit code.

    No enclosed voids.
    Wells, open above or below, which may be forgotten shafts:
      well 1 lies within x 300..440 y 230..370 z -30..310, next to Office, Lab

The bounds take in all of the cube, so they reach the thickness past an open end.

If a shaft is closed in the real building, add covers to close it in the plan, and it becomes a
void. Each has to come within the thickness of the rooms, soil or covers around it. For a building
at `x 0..800 y 0..600 z 0..280`, with a thickness of 30:

| A shaft | counts as | until you add | such as |
|-|-|-|-|
| with no room above it | outdoors | a roof | `cover x 0..800 y 0..600 z 310` |
| above a floor that's more than the thickness off the ground | outdoors | a plinth on all four sides, which makes the crawl space a void too | `cover x 0 y 0..600 z -80..0`, and three more |
| in a basement, with no room under it | soil | a base slab | `cover x 0..800 y 0..600 z -20` |
| that's open to the side | outdoors | an outer wall, and whichever of those it needs | `cover x 0..800 y 0 z 0..280` |

A **cover** is a sheet with no thickness, which the cube can touch but can't cross. Nothing faces
one: a surface looks through it, to the nearest thing within the thickness. So a ceiling under a
roof cover still faces outdoors. Covers may overlap, and may pass through rooms, windows and soil.

## Heat loss
A heated room's surface loses area × U × (its temperature − the one it faces) watts, which is
negative for a gain. Nothing is lost where a room faces `itself`, and junctions aren't counted. If
the heated rooms have any, a line above the voids and wells adds them up, windows included. In a
tie, it names the earlier room.

    Not counted: 20.0000 square meters of junction. Office has the most, 20.0000.

These lines are checked with or without `--heat`, and change nothing in the report or the CSV. All
but a room's own temperature may stand anywhere in the plan.

| Line | Meaning |
|-|-|
| `temperature WHERE T` | In °C, from -99 to 99, with one decimal at most. WHERE is `heated`, `unheated`, `outdoors`, `soil` or `voids`, once each. |
| `temperature T` | For the room above it, in place of `heated` or `unheated`. Once for each room. |
| `u COLUMN FACING U` | Today's U-value in W/m²K, from 0.001 to 20, with three decimals at most. It matches `walls`, `floor`, `ceiling` or `windows`, where they face `outdoors`, `soil`, `voids` or `rooms`. |
| `u COLUMN FACING U x A..B y C..D z E..F` | The same, for just the surface that's inside the box or on its boundary. A line with a box beats one without. Otherwise the last wins, except next to an unheated room, as below. |
| `upgrade COLUMN FACING U price P NAME` | A job that would bring the U-value down to U. It matches like a `u` line, with any box before `price`. P is for a square meter, and is a whole number from 1 to 1,000,000. |

An upgrade's name is the rest of its line. So that a slip can't hide there, the plan is refused if
the name begins with a word of exactly three digits, as in `price 1 200 Glazing`, or has `x`, `y` or
`z` followed by a range of whole numbers, as a box does. `200mm wool for rooms 1..2` and
`50 mm attic boards` are fine.

Between two rooms, a line that matches one side matches the other, straight opposite. So
`u floor rooms` also matches the ceiling beneath. But between a heated and an unheated room, a `u`
line that matches the heated room's floor or ceiling beats one that matches only the side opposite.
A box still counts first. So `u floor rooms 2` and `u ceiling rooms 0.2` give an office a bare floor
over its cellar and an insulated loft, in either order.

A heated room needs its own temperature, that of everything it faces, and a U-value wherever the two
differ. If one is missing, `--heat` refuses the plan at the first such room, and says what to add.

An upgrade treats what it matches where a heated room loses heat, except to a heated room, and
today's U-value is higher than the upgrade's. It costs that area × its price. One for `floor` or
`ceiling` treats only where it matches the heated room's own surface. So **lining a loft is always
`ceiling rooms`, and a cellar's soffit is `floor rooms`.**

### A worked example
This is [examples/office.plan](examples/office.plan):

    # One office on a winter's day, and four jobs that would keep it warmer.
    thickness 30
    ground -15

    temperature heated 20
    temperature outdoors -5
    temperature soil 10

    u walls outdoors 1.5
    u ceiling outdoors 1.2
    u floor soil 0.7
    u windows outdoors 4.8

    room heated Office
      box x 0..500 y 0..400 z 0..250
      window x 100..300 y 0 z 100..200

    upgrade windows outdoors 1.4 price 500 Double glazing
    upgrade walls outdoors 0.25 x 0..500 y 400..430 z 0..250 price 120 North cladding
    upgrade ceiling outdoors 0.2 price 60 New roof
    upgrade walls outdoors 0.5 price 20 Cavity fill

`out/walls --heat examples/office.plan` prints:

    Heat loss in watts.

    Heated rooms        walls  floor  ceiling   windows   total
      Office             1613    140      600       240    2593

    All heated rooms    walls  floor  ceiling   windows   total
      outdoors           1613      -      600       240    2453
      soil                  -    140        -         -     140
      voids                 -      -        -         -       -
      unheated rooms        -      -        -         -       -
      whole loss         1613    140      600       240    2593

    Upgrades             area   cost    saves  per watt  so far
      Cavity fill     43.0000    860     1075      0.80    1075
      New roof        20.0000   1200      500      2.40    1575
      North cladding  12.5000   1500      391      3.84    1653
      Double glazing   2.0000   1000      170      5.88    1823

    No enclosed voids.

- **Heated rooms** come largest total first. The office has 43 m² of wall, net of its window, which
  lose 43 × 1.5 × 25 = 1,612.5 W.
- **All heated rooms** leaves out what they pass to each other, since that cancels.
- **Upgrades** come cheapest per watt first, and those that treat nothing last. Cavity fill saves
  43 × (1.5 − 0.5) × 25 = 1,075 W, and costs 43 × 20 = 860, which is 0.80 for each watt.
- **Saves** is for an upgrade alone. **So far** is for it and all above it together, each place
  taking the lowest U-value that treats it. The cladding saves 391 W alone, but the cavity fill has
  already treated that wall, so it adds only 12.5 × (0.5 − 0.25) × 25 = 78 W.

Ties keep the plan's order. Figures are exact until they're printed, with halves rounded away from
zero, so a printed row or column may seem not to add up. What rounds to zero prints as `-`.

## One building
`--only TEXT` chooses the rooms whose names begin with TEXT, exactly as written, capitals included.
It works with the report, `--pieces` and `--heat`. `Lab` also chooses `Labor ward`, and `'Lab '`
doesn't.

    out/walls --only Lab examples/annex.plan

The whole plan is still checked, and refused for a mistake anywhere, or for what `--heat` finds
missing in any heated room. After that, a TEXT that's empty or chooses no room exits with 2. The
report and `--heat` gain a second line, which counts heated and unheated rooms:

    Only rooms that begin with 'Lab': 1 of 4.

- **Only chosen rooms** get a table, a row or CSV lines. Their figures are the same as without
  `--only`, and they still name the neighbors that they face.
- **All heated rooms** counts just the chosen ones. With `--heat`, what they pass to heated rooms
  that aren't chosen needn't cancel. If it doesn't, it gets a row `other heated rooms` and counts in
  the whole loss, so that the rooms still add up to that.
- **Not counted** adds up just the chosen heated rooms' junctions.
- **Upgrades** treat just the chosen heated rooms' surfaces, and are costed and ranked on that. So
  lining a loft belongs to the heated room beneath. Those that treat none are left out.
- **Voids and wells** next to a chosen room are listed, with their usual numbers and neighbors. A
  last line counts any others, even a void that no room faces, as in
  `Elsewhere on the site: voids 2, wells 0.` "No enclosed voids." is always about the whole site.

## Limits
The command knows only what the plan says. These cases can give figures that you didn't expect, and
most of them give no warning.

**Walls and the ground**
- A sunken yard's `ground` has to reach the wall's inside face, or the wall stays buried. The strip
  of ground under the wall would keep the site's level.
- Rooms that are 1 cm farther apart than the thickness can both face outdoors there, with no
  warning.
- A cover can turn a whole floor or ceiling into a junction, which loses no heat. That happens where
  it leaves the cube no room on either side of it, as a slab at `z -20` does between a floor at
  `z 0` and `ground -45`. The plan can't tell what such a floor faces, so `--heat` leaves it out,
  and says how much it left out.

**Shafts**
- A pocket that's no wider than the thickness in some direction counts as wall, and isn't listed as
  a void or a well. A cover that runs through a narrow shaft can leave only such pockets.
- One thickness serves the whole site, so a thick floor hides narrower shafts.
- A shaft that's open to the side at every height isn't listed.
- A plan can't tell a courtyard from a shaft, so both are listed.

**Heat**
- Draughts and junctions aren't counted, so a real building loses more.
- A `u` line whose box matches nothing is ignored.

**Names and numbers**
- A room's name takes the rest of its line, even a `#` or a box.
- `--only` tells apart two ways of typing the same letter, such as ü, which can be one character or
  a u and an accent.
- Every length in a plan has to be within 1,000,000,000 cm of zero.

## What's proved, and what's tested
What's **proved** has been shown by the compiler to hold for every plan that gets a report. What's
**tested** has been tried on examples and on random plans, so a rare mistake could remain.

- **The areas are proved.** Every square centimeter of a room's surface is counted once, under the
  thing that it faces. Two rooms agree on the area between them, and a window is subtracted once.
- **Shafts are proved to be found,** within the limits above. A sealed void is never counted as
  outdoors, and a walled-in shaft that a room faces is found as a void or a well.
- **The heat loss is proved in part.** Each place is proved to get the plan's temperatures and
  U-value, and a missing one is never taken as zero. Adding up the watts is only tested. So are each
  upgrade's cost, saving and place in the ranking.
- **Reading the plan and printing the results are only tested,** and so is the command's speed.
- **Nothing checks that the plan matches the building.** A wrong measurement gives a wrong area.

The rest of this section gives the details.

### Proved about areas and shafts
These hold for every plan that's accepted, starting from its rooms, windows, covers and ground
levels as they were read.
- **Pieces add up to the surface.** A room's surface is wherever a cubic centimeter inside its boxes
  is next to one that isn't. Each square centimeter of it is in exactly one of the room's pieces,
  and the pieces have nothing else.
- **Each piece faces what it says.** That's the nearest room, soil, void or outdoor air that's
  straight out from it, within the thickness. It's a junction only if there's none.
- **Two rooms agree.** For each square centimeter where one room faces another, that one faces it
  back from straight opposite, and both or neither count it as window. No two rooms overlap.
- **A sealed void is never outdoors.** Air is wherever a cube 1 cm wider than the thickness fits
  between rooms, soil and covers. It's outdoors only if the cube can slide there from the sky, and a
  void if the cube can't. A piece that looks into a void names one, whose bounds take in the place
  that it looks at. All of a void is within listed bounds, even if no room faces it.
  Each void names just the rooms that face it.
- **A walled-in shaft is pointed out.** Wherever a room looks into a space where rooms and covers
  trap the cube, the piece names a void, or a listed well names the room. The place that the room
  looks at is within that void's or well's bounds. Each well names at least one room, and only rooms
  that face outdoors or soil in such a space, within its bounds.
- **Covers change no room's whole surface, windows or shared area.** Each square centimeter faces
  the same room, if any, and is window or not, whatever covers the plan has. A cover can change what
  the rest faces, even to a junction, which loses no heat.
- **Soil** is what's under the ground's level, where the cube could get from outside if only rooms
  and covers were in its way. Air that rooms and covers close in on all sides is never soil. It's a
  void, however deep it lies.
- **A window is subtracted once.** A square centimeter is window exactly when its own room lists a
  window there, or the room opposite lists one on its side, however many times they do.
- **Each area is in the right place.** Each of a room's exposures has one row, whose walls, floor,
  ceiling and windows are the areas of just those pieces. The rows add up to the whole surface. Each
  row of "All heated rooms" adds up the heated rooms' pieces that face what it names. With `--only`,
  it takes just the chosen rooms.

### Proved about `--heat`
These start from those pieces, and from the temperatures, U-values and upgrades as they were read.
- **Nothing missing is taken as zero.** The plan is refused exactly when a heated room lacks its own
  temperature, one that it faces, or a U-value for a square centimeter where they differ.
- **Each place has the plan's figures.** Each square centimeter of a heated room where the
  temperatures differ is counted once, with that difference and the U-value of the line that wins.
  Junctions are left out.
- **The junctions that are left out are added up.** The total is the area of all the heated rooms'
  junctions, or the chosen ones' with `--only`, and the room that's picked is the first with the
  most. There are no such figures only if that area is zero. Printing their line is only tested.
- **What one heated room loses to another, that one gains.** For each square centimeter between
  them, the one straight opposite has the same U-value and the opposite difference.
- **No watt is saved twice,** which is proved only in part. "So far" never falls, and never exceeds
  the sum of those upgrades' own savings, or all that's lost through the surfaces picked as
  treatable. Picking those surfaces is only tested. So are each upgrade's own figures, and the exact
  "so far": that where upgrades overlap, just the lowest U-value counts.
- **Lining a loft doesn't treat the floor.** Of each surface that it's tried on, an upgrade treats
  just the square centimeters that it matches, if today's U-value is higher. One for a floor or
  ceiling has to match the heated room's own side. Finding the surfaces to try is only tested.

### Proved about `--only`
These start from the whole site's pieces, voids, wells and losses.
- **The right rooms are chosen:** those whose names begin with the text, byte for byte. The text is
  refused exactly when it's empty or chooses none.
- **A chosen room keeps its losses,** place by place, and every other room's are dropped.
- **A void or well is picked for the list** exactly when it's next to a chosen room, and only once.
  Printing those, and the count of the rest, is only tested.

### Where the proofs stop
- They know only what the plan says, and see only spaces that the cube fits in. A shaft that's
  sealed in the real building but open in the plan isn't a void.
- They begin after the plan's text is read, and end with the figures of each row. Laying those out
  as text, under the right room and heading, is only tested. So are joining the pieces into the
  CSV's lines, and adding the losses up into the watts that `--heat` prints.
- They cover runs that finish. That the command never crashes or hangs is only tested.
- The cube is tried in a box around the site, and the sky is that box's highest corner. The box is
  proved to reach well past every room and cover, and above and below every ground level. The cube
  is off the site when it gets to the box's side. That a larger box would change nothing is only
  tested.

### Checked on every run
The command checks these before it prints anything.
- Two rooms have the same totals for the area between them, and for how much of it is window.
- With `--heat`, the total that one heated room loses to another is the total that that one gains.

### Only tested
Most of these are tested on random plans, against a slow model that looks at one cubic centimeter at
a time.
- That each void is listed once, from west to east, with bounds that are no larger than it is, and
  that its rooms are named once each, in the plan's order.
- Which trapped places make one well, that each is listed once and in order, with the smallest
  bounds, and that its rooms are in the plan's order.
- The report's text, with its labels, the order of its rows and columns, and its square meters. The
  CSV, and the joining of pieces for it. The random plans are also enlarged and moved far from zero.
- The tables of `--heat`: their sums, order and rounding, what each upgrade treats, costs and saves,
  the exact "so far", and which room is blamed for what's missing.
- What `--only` prints: that a chosen room's areas, pieces and watts are as without it, that the
  chosen rooms add up to the whole loss, that each void and well is listed or counted, and which
  upgrades are left out.
- That cutting a room into other boxes, which may overlap, changes nothing in the report, the CSV or
  the figures of `--heat`.
- Reading a plan. That one which can be built is accepted, that a room in pieces, a window in
  midair, a bad cover, a bad number or a slip after a price is refused, and which line is
  blamed.
- The exit codes, and campuses of 9,840 and 18,000 rooms. The larger has 2,250 buildings at
  different levels, and has to take two seconds at most, with or without roofs. With `--heat`,
  18,000 rooms, 2,000 boxed `u` lines and 2,000 boxed upgrades have to take three seconds at most.
  `--only` is held to the same limits. A hipped roof of 1,500 overlapping boxes, and a dome of
  13,834, have to take five seconds at most.

## The code
src/output.stet takes a plan's text through four stages, and src/main.stet is the command around it.

| Stage | Begins in | What it does |
|-|-|-|
| Reading | parser.stet | It turns the text into a `Plan`, whose rooms are made of **boxes**. |
| Checking | layout.stet | It cuts each room into **parts** that don't overlap, finds its **faces**, and refuses a plan that can't be built. |
| Surveying | survey.stet | It slides the cube, which the code calls the **probe**, to find the air. Then it cuts the faces into **pieces** that each face one thing. |
| Printing | report.stet, listing.stet and heat_report.stet | These write the areas, the CSV and the heat loss. For the last, heat.stet first cuts the pieces into **flows** that each have one U-value. |

A module's tests are in the .tests file of its name, and model_comparison.tests compares the whole
output with the slow models. The scripts in test/ run the built command on large plans. To check a
change, run `stet prove --thorough`, and then `stet test --thorough --scripts`.
[NOTES.md](NOTES.md) has the rules that must always hold, and the smaller ones that aren't here.
