# Notes

## Open questions about the spec
- **What seals a void?** Rooms are measured inside, so the gaps between them are walls. We take any
  gap up to the stated thickness as solid. Air is wherever a cube 1 cm wider than that fits, and it
  is outdoors only if the cube can slide there from the sky.
- **Is a shaft with no room above it sealed?** A plan has no roofs or outer shell, so it can't be
  told from a light well, and counts as outdoors. So does one that's open to the side. Neither is
  pointed out, so a flat-roofed building's shafts are all missed. We could list such wells apart, or
  let a plan give roofs.
- **What's under a raised ground floor?** If it's more than the thickness above the ground, it
  stands in the open: its floor counts as outdoors, and so does any shaft that begins there, which
  isn't pointed out. We could instead close the space under a building, as a plinth does.
- **Is a gap between basement rooms a void?** If the cube can get into it from any direction, it
  can't be told from ground that was never dug. It counts as soil, and isn't pointed out, which is
  what happens to a shaft in the lowest basement. If rooms close it on all six sides, it's a void.
- **What does a wall face where a partition meets it end on?** That strip has no room, air or soil
  within the stated thickness. Giving it to a room would make two rooms disagree, so it has an
  exposure of its own, "junction". The heated rooms' totals leave it out, even where it's a window.
- **Should the CSV protect a room name that looks like a date?** A spreadsheet may turn "DEC 1" or
  "MAR12" into one. The csv library only prevents that by putting a ' before every name with a digit,
  such as "Lab 101", and Excel shows the '. So we don't.

## Rules that must always hold
1. A room's classified pieces add up to its whole surface: no part is left out or counted twice.
2. Two rooms always agree on the area between them, and on how much of it is window.
3. A sealed void is never counted as outdoors, and it is always pointed out.
4. A window is subtracted from its wall only once, however often it's listed and by whichever room.
5. Areas are exact. Nothing is rounded.
6. A plan that can't be built is refused with the line at fault, and gives no areas.

## Other rules that a user would notice
- Every number in a plan is within 1,000,000,000 cm of zero.
- Room names have to differ by more than case, and can't hold control characters.
- Boxes that share only an edge or a corner aren't joined.
- Lines end in LF or CR LF. A CR by itself is a space, so it doesn't end a comment or a name.
- Only one mistake is reported, and it needn't be the earliest. Lines that can't be read come first,
  and rooms that overlap last.
- A window has to lie wholly on its room's surface. One that faces soil or a junction is accepted,
  and is shown in that row.
- A floor or wall that's within the thickness of the soil faces the soil, unless a room is nearer.
- A pocket that's no wider than the thickness in some direction is wall, and isn't listed as a void.
- Where a void and the outdoors both reach into the corner of a wall, that corner counts as void.
  Soil gives way there too, if rooms alone close the void off.
- Voids are numbered from west to east. A void's bounds run to the rooms' inside faces, so they
  include its walls, and down to the bottom of any pit. Finding one doesn't change the exit code.
- The heated rooms' totals leave out junctions, and what faces a heated room.
- In the CSV, a name that a spreadsheet would run as a formula or change as a number, such as 007 or
  1.10, gets a ' in front.
- The CSV begins with a byte-order mark if a name isn't all ASCII, so that Excel can read it.
