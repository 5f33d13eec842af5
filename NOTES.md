# Notes

## Open questions about the spec
None.

## Rules that must always hold
1. A room's classified pieces add up to its whole surface: no part is left out or counted twice.
2. Two rooms always agree on the area between them, and on how much of it is window.
3. A sealed void is never counted as outdoors, and it is always pointed out.
4. A window is subtracted from its wall only once, however often it's listed and by whichever room.
5. Areas are exact. Nothing is rounded.
6. A plan that can't be built is refused with the line at fault, and gives no areas.
7. Whenever a room faces a shaft that rooms and covers wall in all around, the report points it out,
   as a void or a well.
8. A space that rooms, soil and covers seal is never counted as outdoors.
9. A cover never changes a room's whole surface, its window area, or the area between two rooms.
10. What one heated room loses to another, that one gains, so before rounding the rooms add up to
    the whole loss. With `--only`, the chosen rooms do.
11. No watt is saved twice: "so far" never falls, and never exceeds the sum of those upgrades' own
    savings.
12. A missing temperature or U-value is never taken as zero.
13. Watts and costs are added and compared exactly, however large. They're rounded only to print.
14. A chosen room's areas, pieces and watts are the same as without `--only`.
15. With `--only`, every void and well that the full report lists is either listed or counted. That
    is how rules 3 and 7 point out those that are next to no chosen room.
16. `--heat` always says how much junction its heated rooms have, if any.
17. How a room is cut into boxes changes none of its figures.

## Other rules that a user would notice
- Rooms are measured inside, so any gap up to the stated thickness is solid wall. Air is wherever a
  cube 1 cm wider than that fits, and it is outdoors only if the cube can slide there from the sky.
- A surface faces soil or outdoors "inside" a well if that soil or air begins there, wherever the
  surface itself is.
- Decimals count as they're written, so a temperature of `20.50` is refused. So are `.5`, `20.` and
  a price of `60.0`.
- Every length in a plan is within 1,000,000,000 cm of zero.
- Room names have to differ by more than case, and can't hold control characters. The same goes for
  upgrades' names, but an upgrade may have a room's name.
- Boxes that share only an edge or a corner aren't joined.
- A line ends in LF, CR LF or a CR by itself, and each counts once in line numbers.
- Only one mistake is reported, and it needn't be the earliest. Lines that can't be read come first.
  Rooms that overlap come late, and anything that `--heat` finds missing comes last.
- A window has to lie wholly on its room's surface. One that faces soil or a junction is accepted,
  and is shown in that row.
- A floor or wall that's within the thickness of the soil faces the soil, unless a room is nearer.
- A pocket that's no wider than the thickness in some direction is wall, and isn't listed as a void
  or a well. A cover that runs through a narrow shaft can leave only such pockets.
- Where a void and the outdoors both reach into the corner of a wall, that corner counts as void.
  Soil gives way there too, if rooms and covers alone close the void off.
- Voids are numbered from west to east. A void's bounds run to the rooms' inside faces, so they
  include its walls, and down to the bottom of any pit. Finding one doesn't change the exit code.
- Wells are numbered by their bounds' lowest x, then y, then z, and those that aren't listed take no
  number. In a tie, the one where the cube fits farthest west, then south, then lowest comes first.
- Places where the cube is trapped make one well only if it can slide between them, not diagonally.
- A shaft can be listed both as a void and as a well, if soil fills its lower part.
- If a plan's thickness is 0, its first cover is the line at fault.
- The heated rooms' totals leave out junctions, even where they're windows, and what faces a heated
  room, apart from the row `other heated rooms` of `--heat --only`.
- In the CSV, a name that a spreadsheet would run as a formula or change as a number, such as 007 or
  1.10, gets a ' in front. One that looks like a date, such as DEC 1, stays as it is.
- The CSV begins with a byte-order mark if a name in it isn't all ASCII, so that Excel can read it.
- The box of a `u` line or an upgrade has three ranges, like a room's, so it can't be flat.
- In an upgrade's name, a range after `x`, `y` or `z` is refused even if it's backward or too long
  for a box. It has to be a word by itself, so `x 1..2m` is allowed. A room's name has no such rule.
- `--heat` names one thing that the room is missing: its own temperature, or else one that it faces,
  or else a U-value. A room that faces one with no temperature is refused at its own line. If
  several things of one kind are missing, which is named can depend on the room's boxes.
- A plan with no heated room needs no temperatures, and its table of heated rooms has no rows.
- `--only` compares its text with names as they're printed, with one space between words. The text
  may end in a space, or begin with a dash. If the option is given twice, the last one counts.
- `--heat --only` refuses a plan for what any heated room is missing, even one that isn't chosen.
- With `--only`, an upgrade treats only where a chosen heated room loses heat. So lining a loft
  belongs to the heated room beneath, and not to the attic.
- With `--only`, a void that no room faces is counted as elsewhere, even if every room is chosen.
