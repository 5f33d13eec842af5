# Notes

## Open questions about the spec
None.

## Rules that must always hold
1. A room's classified pieces add up to its whole surface: no part is left out or counted twice.
2. Two rooms always agree on the area between them, and on how much of it is window.
3. A space that rooms, soil and covers seal is a void, which is never counted as outdoors, and is
   always pointed out. A shaft that rooms and covers wall in all around is pointed out whenever a
   room faces it, as a void or a well. With `--only`, each of those is either listed or counted.
4. A window is subtracted from its wall only once, however often it's listed and by whichever room.
5. Figures are exact, however large. Areas are never rounded, and watts and costs only to print.
6. A plan that can't be built is refused with the line at fault, and gives no areas.
7. A cover never changes a room's whole surface, its window area, or the area between two rooms.
8. A room's areas, pieces and watts depend neither on how it's cut into boxes, nor on `--only`.
9. What one heated room loses to another, that one gains, so before rounding the rooms add up to
   the whole loss. With `--only`, the chosen rooms do.
10. No watt is saved twice: "so far" never falls, and never exceeds the sum of those upgrades' own
    savings.
11. `--heat` never takes a missing temperature or U-value as zero, and always says how much junction
    its heated rooms have, if any.

## Other rules that a user would notice
### Reading a plan
- A line ends in LF, CR LF or a CR by itself, and each counts once in line numbers.
- Decimals count as they're written, so a temperature of `20.50` is refused. So are `.5`, `20.` and
  a price of `60.0`.
- Room names have to differ by more than case, and can't hold control characters. The same goes for
  upgrades' names, but an upgrade may have a room's name.
- In an upgrade's name, a range after `x`, `y` or `z` is refused even if it's backward or too long
  for a box. It has to be a word by itself, so `x 1..2m` is allowed.
- Boxes that share only an edge or a corner aren't joined.
- A window has to lie wholly on its room's surface. One that faces soil or a junction is accepted,
  and is shown in that row.
- Only one mistake is reported, and it needn't be the earliest. Lines that can't be read come first.
  Rooms that overlap come late, and anything that `--heat` finds missing comes last.
- If a plan's thickness is 0, its first cover is the line at fault.

### Voids and wells
- Where a void and the outdoors both reach into the corner of a wall, that corner counts as void.
  Soil gives way there too, if rooms and covers alone close the void off.
- Voids are numbered from west to east. A void's bounds run to the rooms' inside faces, so they
  include its walls, and down to the bottom of any pit.
- Wells are numbered by their bounds' lowest x, then y, then z, and those that no room faces take no
  number. In a tie, the one where the cube fits farthest west, then south, then lowest comes first.
- Places where the cube is trapped make one well only if it can slide between them, not diagonally.
- A surface faces soil or outdoors "inside" a well if that soil or air begins there, wherever the
  surface itself is.
- A shaft can be listed both as a void and as a well, if soil fills its lower part.

### The output
- In the CSV, a name gets a ' in front if a spreadsheet would run it as a formula, or change it as a
  number. So `=A1`, `007`, `1.10`, `1-2`, `1/2` and `TRUE` get one, but `101` and `DEC 1` don't.
  What could begin a formula after a comma or a semicolon gets one there, in the column `faces` too,
  so `Parking,-1 Nord` is written `Parking,'-1 Nord`.
- The CSV begins with a byte-order mark if a name in it isn't all ASCII, so that Excel can read it.
- `--heat` names one thing that the room is missing: its own temperature, or else one that it faces,
  or else a U-value. A room that faces one with no temperature is refused at its own line. If
  several things of one kind are missing, which is named can depend on the room's boxes.
- A plan with no heated room needs no temperatures, and its table of heated rooms has no rows.
- `--only` compares its text with names as they're printed, with one space between words. The text
  may end in a space, or begin with a dash. If the option is given twice, the last one counts.
