# Notes

## Open questions about the spec
- **What seals a void?** Rooms are measured inside, so the gaps between them are walls. We take any
  gap up to the stated thickness as solid. Air is wherever a cube 1 cm wider than that fits, and it
  is outdoors only if the cube can slide there from the sky.
- **Is a shaft with no room above it sealed?** A plan has no roofs or outer shell, so it can't be
  told from a light well, and counts as outdoors. So does one that's open to the side or to a crawl
  space.
- **Is a gap between basement rooms a void?** If the cube can get into it from below or from the
  side, it can't be told from ground that was never dug, and counts as soil. If rooms close it on
  all six sides, it's a void.
- **What does a wall face where a partition meets it end on?** That strip has no room, air or soil
  within the stated thickness. Giving it to a room would make two rooms disagree, so it has an
  exposure of its own, "junction".

## Rules that must always hold
1. A room's classified pieces add up to its whole surface: no part is left out or counted twice.
2. Two rooms always agree on the area between them, and on how much of it is window.
3. A sealed void is never counted as outdoors, and it is always pointed out.
4. A window is subtracted from its wall only once, however often it's listed and by whichever room.
5. Areas are exact. Nothing is rounded.
6. A plan that can't be built is refused with the line at fault, and gives no areas.

## Other rules that a user would notice
- Every number in a plan is within 1,000,000,000 cm of zero.
- Room names have to differ by more than case, and can't hold control characters.
- Boxes that share only an edge or a corner aren't joined.
- Only a plan's first mistake is reported.
- A window has to lie wholly on its room's surface. One that faces soil or a junction is accepted,
  and is shown in that row.
- A floor or wall that's within the thickness of the soil faces the soil, unless a room is nearer.
- A pocket that's no wider than the thickness in some direction is wall, and isn't listed as a void.
- Where a void and the outdoors both reach into the corner of a wall, that corner counts as void.
  Soil gives way there too, if rooms alone close the void off.
- Voids are numbered from west to east. A void's bounds run to the rooms' inside faces, so they
  include its walls, and down to the bottom of any pit. Finding one doesn't change the exit code.
- The heated rooms' totals leave out junctions, and what faces a heated room.
- In the CSV, a name that a spreadsheet would run as a formula or change gets a ' in front.
- The CSV begins with a byte-order mark if a name isn't all ASCII, so that Excel can read it.
