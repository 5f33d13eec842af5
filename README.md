# Walls That Lose Heat

`walls` works out which parts of every room's walls, floor and ceiling face outdoors, soil or
another room. It prints exact areas for heating estimates, and points out enclosed voids that may be
forgotten shafts.

    stet release -o out/walls               # builds it
    out/walls examples/annex.plan           # areas by room and exposure
    out/walls --pieces examples/annex.plan  # every piece and its place, as CSV

Give `-` to read the plan from standard input. It exits with 1 for a mistake in the plan, 2 for a
bad command line or a file that can't be read, and 3 if it couldn't write its output.

## A plan
Lengths are whole centimeters. x runs east, y north and z up. Measure each room **inside**, so that
the gaps between rooms are their walls.

    # A line that starts with # is a comment.
    thickness 30
    ground -15
    ground 100 x -500..1500 y 720..1500

    room heated Office
      box x 0..380 y 400..700 z 0..280
      box x 380..500 y 520..700 z 0..280
      window x 0 y 500..600 z 100..200

    room unheated Store
      box x 520..900 y 400..700 z 0..280

| Line | Meaning |
|-|-|
| `thickness T` | The thickest wall, floor or ceiling. Faces up to T apart are paired, and a wider gap is air. Required. |
| `ground Z` | The site's ground level. Required. |
| `ground Z x A..B y C..D` | Another level for part of the site. Where these overlap, the last one wins. |
| `room heated NAME`, `room unheated NAME` | Starts a room. The name is the rest of the line. |
| `box x A..B y C..D z E..F` | A part of that room. Its boxes have to be joined, and may overlap. Two rooms may touch, but not overlap. |
| `window x … y … z …` | Two ranges, and one number for the inside face that it's on. It may be a skylight. A window between two rooms can be listed by either or both. |

## The report
Each room gets a table like this one, from [examples/annex.report](examples/annex.report). The totals
for all heated rooms follow, and then each void's place and the rooms next to it.

    Office (heated)          walls    floor  ceiling  windows     total
      outdoors             17.4000        -        -        -   17.4000
      soil                  5.0000  13.5600        -        -   18.5600
      void 1                6.7200        -        -        -    6.7200
      heated room Lab       9.6400        -        -   1.0000   10.6400
      unheated room Store   5.0400        -        -        -    5.0400
      unheated room Attic        -        -  13.5600        -   13.5600
      whole surface        43.8000  13.5600  13.5600   1.0000   71.9200

Areas are in square meters, and walls, floor and ceiling are net of windows. Each part of a face
goes to the nearest thing that's straight out from it, within the thickness. Besides the rows above,
that can be `itself`, across a partition inside one room, or `junction`, where it meets only the end
of another wall or floor.

A **void** is a space that's wider than the thickness in every direction, and that rooms and soil
close off from the sky. Gaps up to the thickness count as closed. A plan has no roofs, so a shaft
with no room above it counts as outdoors. To close it, add the roof space as an unheated room.

## What's proved, and what's tested
Proved for every input:
- The areas of a room's pieces add up to the area of its faces, and the report's rows add up to the
  pieces. Finding the faces of joined boxes is only tested.
- When a face is cut up, by its neighbors or its windows, each square centimeter lands in exactly
  one piece.
- A part of a wall is counted as window, once, exactly when one of the windows that were found for
  that wall covers it. Finding them, on both sides of the wall, is only tested.

Checked on every run, before anything is printed:
- Two rooms agree on the area between them, and on how much of it is window.

Only tested:
- What each piece faces, and so that a sealed void is never counted as outdoors. Random plans are
  compared with a slow model, one square centimeter at a time.
- Reading and refusing plans, the heated rooms' totals, the list of voids, the CSV and the printed
  figures. One test runs a campus of 9,840 rooms.
