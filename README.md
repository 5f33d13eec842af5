# Walls That Lose Heat

`walls` works out which parts of every room's walls, floor and ceiling face outdoors, soil or
another room. It prints exact areas for heating estimates, and points out enclosed voids that may be
forgotten shafts.

    stet release -o out/walls               # builds it
    out/walls examples/annex.plan           # areas by room and exposure
    out/walls --pieces examples/annex.plan  # every piece and its place, as CSV

Give `-` to read the plan from standard input. It exits with 1 for a mistake in the plan, 2 for a
bad command line or a file that can't be read, and 3 if it couldn't write its output.

## A plan
Lengths are whole centimeters. x runs east, y north and z up. Measure each room **inside**, so that
the gaps between rooms are their walls.

    # A line that starts with # is a comment.
    thickness 30
    ground -15
    ground 100 x -500..1500 y 720..1500

    room heated Office
      box x 0..380 y 400..700 z 0..280
      box x 380..500 y 520..700 z 0..280
      window x 0 y 500..600 z 100..200

    room unheated Store
      box x 520..900 y 400..700 z 0..280

| Line | Meaning |
|-|-|
| `thickness T` | The thickest wall, floor or ceiling. Faces up to T apart are paired, and a wider gap is air. Required. |
| `ground Z` | The site's ground level. Required. |
| `ground Z x A..B y C..D` | Another level for part of the site. Where these overlap, the last one wins. |
| `room heated NAME`, `room unheated NAME` | Starts a room. The name is the rest of the line. |
| `box x A..B y C..D z E..F` | A part of that room. Its boxes have to be joined, and may overlap. Two rooms may touch, but not overlap. |
| `window x … y … z …` | Two ranges, and one number for the inside face that it's on. It may be a skylight. A window between two rooms can be listed by either or both. |

## The report
Each room gets a table like this one, from [examples/annex.report](examples/annex.report). The totals
for all heated rooms follow, and then each void's place and the rooms next to it.

    Office (heated)          walls    floor  ceiling  windows     total
      outdoors             17.4000        -        -        -   17.4000
      soil                  5.0000  13.5600        -        -   18.5600
      void 1                6.7200        -        -        -    6.7200
      heated room Lab       9.6400        -        -   1.0000   10.6400
      unheated room Store   5.0400        -        -        -    5.0400
      unheated room Attic        -        -  13.5600        -   13.5600
      whole surface        43.8000  13.5600  13.5600   1.0000   71.9200

Areas are in square meters, and walls, floor and ceiling are net of windows. Each part of a face
goes to the nearest thing that's straight out from it, within the thickness. Besides the rows above,
that can be `itself`, across a partition inside one room, or `junction`, where it meets only the end
of another wall or floor.

A **void** is a space that's wider than the thickness in every direction, and that rooms and soil
close off from the sky. Gaps up to the thickness count as closed. A plan has no roofs, plinths or
foundations, so these shafts are **not pointed out** until you add what closes them:

| A shaft | counts as | until you add |
|-|-|-|
| with no room above it | outdoors | the roof space, as an unheated room |
| in a building whose lowest floor is more than the thickness above the ground | outdoors | the crawl space, as an unheated room, or a higher `ground` under the building |
| in a basement, with no room under it | soil | a `ground` line for the shaft, at the level of its bottom |

## What's proved, and what's tested
Proved for every plan that's accepted, starting from its rooms, windows and ground levels as they
were read:
- **Pieces add up to the surface.** A room's surface is wherever a cubic centimeter inside its boxes
  is next to one that isn't. Each square centimeter of it is in exactly one of the room's pieces,
  and the pieces have nothing else.
- **Each piece faces what it says.** That's the nearest room, soil, void or outdoor air that's
  straight out from it, within the thickness. It's a junction only if there's none.
- **Two rooms agree.** For each square centimeter where one room faces another, that one faces it
  back from straight opposite, and both or neither count it as window. No two rooms overlap.
- **A sealed void is never outdoors.** Air is wherever a cube 1 cm wider than the thickness fits
  between rooms and soil. It's outdoors only if the cube can slide there from the sky, and a void
  if the cube can't. A piece that looks into a void names one, whose bounds take in the place that
  it looks at. All of a void is within listed bounds, even if no room faces it.
- **Soil** is what's under the ground's level, where the cube could get from outside if only rooms
  were in its way. Air that rooms close in on all sides is never soil. It's a void, however deep
  it lies.
- **A window is subtracted once.** A square centimeter is window exactly when its own room lists a
  window there, or the room opposite lists one on its side, however many times they do.
- **Each area is in the right place.** Each of a room's exposures has one row, whose walls, floor,
  ceiling and windows are the areas of just those pieces. The rows add up to the whole surface. Each
  of the heated rooms' totals has just the heated rooms' pieces that face what it names.

Where the proofs stop:
- They know only what the plan says. A shaft that's sealed in the real building but open in the
  plan, like those in the table above, isn't a void.
- They begin after the plan's text is read, and end with the figures of each row. Laying those out
  as text, under the right room and heading, is only tested.
- They cover runs that finish. That the command never crashes or hangs is only tested.
- The cube is tried in a box around the site, and the sky is that box's highest corner. The box is
  proved to reach well past every room, and above and below every ground level. That a larger one
  would change nothing is only tested.

Checked on every run, before anything is printed:
- Two rooms have the same totals for the area between them, and for how much of it is window.

Only tested, mostly by comparing random plans with a slow model that looks at one cubic centimeter
at a time:
- That each void is listed once, from west to east, with bounds that are no larger than it is, and
  with the rooms next to it.
- The report's text, with its labels, the order of its rows and columns, and its square meters. The
  CSV, and the joining of pieces for it. The random plans are also enlarged and moved far from zero.
- Reading a plan. That one which can be built is accepted, that a room in pieces or a window in
  midair is refused, and which line is blamed.
- The exit codes, and a campus of 9,840 rooms.
