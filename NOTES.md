# Notes

## Open questions
There are none.

## Rules that must always hold
Comments in src/ cite these by number.

1. Every stall that's counted lies wholly within the lot, and is clear of every obstacle.
2. I can drive to every stall: its whole front is on a full-width aisle, and full-width aisles lead
   there from an entrance.
3. Every stall is the size that I asked for, and no stall overlaps another stall or an aisle.
4. A layout without the accessible stalls that I asked for never beats one that has them. This is
   about the layouts that keep every usable entrance, since none is ever closed to make room.
5. Every stall's lines are painted, and a line that two stalls share is measured once.
6. A lot file past a limit is refused before any search, and one at the limit isn't.
7. A turning bay is `aisle_width` by `stall_depth`, and keeps a stall's rules on clearance, overlap and
   reach. All four of its sides are painted, and it isn't counted as a stall.
8. No dead end in a plan is longer than `max_dead_end`, and the printed parts and dead ends are true.
9. With `join_entrances` and exit code 0, I can drive from every open entrance to every stall without
   leaving the lot. Joining never costs an accessible stall, or closes an entrance.
10. No group in a plan has fewer than `min_group` stalls. Those that are left out add nothing to the
    count, the paint or a layout's rank, so rule 4 is about the stalls that stay.
11. `min_group` never does worse than crossing off small groups by hand: no plan ranks below the same
    file's plan without it, with those crossed off.
12. A row that fits flush with a nearly straight edge is always tried there.
13. The drawing shows its whole caption, allowing 0.6 of the font size for each character, and is
    widened no more than that needs.

## Other rules
Neither SPEC.md nor README.md gives these. The owner decided the ones that are marked "(owner)".

### The lot
- Touching isn't overlapping: a stall or an aisle may touch the boundary or an obstacle.
- An obstacle may overlap another, or lie partly or wholly outside the lot.
- An outline that crosses or touches itself is refused, and so is an unknown member in the lot file.
- A gatepost that's just off its edge counts as being at the edge's nearest point.

### Entrances
- Each entrance that has room for a driveway gets one, even if that costs stalls. It's one aisle
  wide, and stalls may back onto the rest of a wider entrance.
- The street isn't planned, so a wall just outside a gate doesn't block it. An obstacle blocks an
  entrance only if it reaches into the lot or an apron. (owner)
- A blocked entrance isn't a shortfall, even with `join_entrances`, unless every entrance is blocked.
  (owner)
- A slanted entrance's places are all along one axis: the one that's closer to square with its edge,
  or the other if that has no room and the edge is well slanted.

### Aisles
- Stalls line only the row aisles, and not the cross aisles or driveways.
- Two aisles are connected only if they share a square that's an aisle's width each way.
- Offsets that line an aisle up with either end of an entrance are tried too, and each offset counts
  once. If two in one direction tie, a step comes first, then an edge's, then an entrance's.
- A cross aisle can go straight through a gap that's exactly an aisle wide.
- Driveways and cross aisles are routed as if every stall stayed, whatever `min_group` and
  `max_dead_end` are. So one may strand a stall that another route would have kept. (owner)
- Joining only adds aisles, and only between separate parts. No cross aisle is added just to be an outlet.
- The winning pattern's detour is tried with each place for a driveway, and is joined and given turning
  bays like any winner.

### Accessible stalls and groups
- A row's accessible stalls are side by side. They shift by up to half a stall to save an ordinary
  one, unless that would put them past `max_distance`.
- An accessible stall isn't put where its extra width would leave its group too small, so that stretch
  keeps its ordinary stalls.
- If crossing off keeps more accessible stalls without `join_entrances` than the plan has with it, that
  layout is joined and wins, for rule 9.

### Dead ends
- A stall that's only partly past the outermost outlet makes a dead end, as long as that part. An aisle
  with no stalls makes none (owner), and a stall that's left out needs no turning bay.
- To leave out the stalls past the limit, both rows are cut at the limit and filled again, so the
  stalls that stay may shift. Rows are cut at the limit beyond a turning bay too. The aisle stays whole,
  and groups are counted after the cut.
- Dead ends are settled one at a time, in the order of the aisles, and west or south end first. Each
  is then looked at again with the others settled.
- A turning bay only stands in a stretch of a row that's clear for at least a stall's width. In a
  stretch of over 1 km, its places among accessible stalls are tried at steps of more than 1 cm.

### Losses
- A loss is never negative. It's counted with the pattern that's printed, even if the plan has no stalls
  and others tie, and with the accessible stalls placed afresh (owner). So are the turning bays, and the
  driveways go at whichever of the places that are tried ranks best.
- If a detour or crossing off led to the plan, losses are also counted that way.
- An obstacle is charged only if the layout that gains the stalls uses some of its ground, which may be
  for a turning bay.
