# Reviews

## 2027-01-09, at 58dfca9
**No bug found.**

### What was tried
- About 1,950 random plans, against a new cell-by-cell model written for this review. The report,
  the CSV and `--heat` all matched, with and without `--only`. About 490 had voids, and 1,250 wells.
- The limits: lengths and a thickness of 1,000,000,000, and the highest price, U-value and
  difference in temperature. Badly written numbers were refused.
- Names with quotes, formulas, numbers, accents and wide letters, and names such as `outdoors`.
  An `--only` text that's empty, missing, not UTF-8 or like an option.
- A plan given twice, through a link, with CR LF and a byte-order mark, or as UTF-16. The program's
  own output as its input, and closed input and output.
- 18,000 rooms on a grid of 160,000 ground levels, on 2,000 nested ones, under one attic, and with
  2,000 upgrades that have no box. A dome of 15,700 boxes, and a hall with 10,000 skylights. None
  took three seconds. The nested levels took the most memory, 1.3 GB.

### For the owner to decide
Each of these follows the rules as they're written, but could mislead a user. The likeliest to do
harm comes first. "The office" is examples/office.plan.

1. **A sunken yard that's measured to the outside of a wall leaves that wall buried.** The strip
   under the wall keeps the site's level, so it's soil. This plan has no wall or window that faces
   outdoors, and gives no warning. With `y -900..0`, the south wall's 12.5 m² do. Should a window
   that faces soil be pointed out, or soil that's no thicker than a wall count as wall?

       thickness 30
       ground 250
       ground -15 x -500..1000 y -900..-30
       room heated Office
         box x 0..500 y 0..400 z 0..250
         window x 100..300 y 0 z 100..200

2. **A cover can turn a whole floor or ceiling into a junction, which loses no heat.** Give the
   office `ground -45` and `u floor outdoors 0.7`, and its floor loses 350 W. Add the slab
   `cover x 0..500 y 0..400 z -20`, and it loses nothing, since the cube no longer fits under it.
   Two roof covers, at `z 270` and `z 290`, drop the ceiling's 600 W in the same way. The report
   shows the junction, but `--heat` doesn't. Should it say how much area it left out?
3. **A box that's put after an upgrade's price becomes part of its name.** In the office,
   `upgrade walls outdoors 0.25 price 120 x 0..500 y 400..430 z 0..250 North cladding` treats all
   43 m² for 5,160, in place of 12.5 m² for 1,500. Only the odd name shows it. Should it be refused?
4. **A shaft that's no wider than the thickness isn't pointed out.** One of 50 × 200 cm between two
   rooms is a well at `thickness 30`. At `thickness 60` it's wall, and the report ends "No enclosed
   voids." So one thick wall anywhere on a campus hides its narrow shafts.
5. **A `u` line whose box matches nothing is ignored without a word.** In the office,
   `u walls outdoors 0.2 x 0..500 y 401..430 z 0..250` misses the inside face by 1 cm, and the wall
   keeps its 1.5. Should `--heat` point out such lines?
6. **`--only Office --only Lab` gives just Lab.** The report says so on its second line, but the CSV
   doesn't. Should a second `--only` be refused?
7. **A line can be lost or cut short unnoticed.** A window after a comment that ends in a lone CR is
   part of the comment. A file that's cut off in its last number, as `z 0..25` for `z 0..250`, is
   accepted.
8. **The row `other heated rooms`** is still the open question in NOTES.md. It works as described
   there. With it, a building's "whole loss" includes heat that never leaves the campus, so it can't
   be read as that building's share of the loss to outdoors, soil, voids and unheated rooms.
