# Notes

## Open questions
- **Should the drawing also be widened for other labels?** A long name of an entrance or an obstacle
  can run off the side. The ticket leaves a drawing unchanged if its caption fits, so it isn't.

## Rules that must always hold
1. Every stall that's counted lies wholly within the lot, and is clear of every obstacle.
2. I can drive to every stall: its whole front is on a full-width aisle, and full-width aisles lead
   there from an entrance.
3. Every stall is the size that I asked for, and no stall overlaps another stall or an aisle.
4. A layout without the accessible stalls that I asked for never beats one that has them.
5. Every stall's lines are painted, and a line that two stalls share is measured once.
6. A lot file past a limit is refused before any search, and one at the limit isn't.
7. A turning bay is `aisle_width` by `stall_depth`, and keeps a stall's rules on clearance, overlap and
   reach. All four of its sides are painted, and it isn't counted as a stall.
8. No dead end in a plan is longer than `max_dead_end`, and the printed parts and dead ends are true.
9. With `join_entrances` and exit code 0, I can drive from every open entrance to every stall without
   leaving the lot. Joining never costs an accessible stall, or closes an entrance.
10. A file without `circulation` gets no joining aisle, turning bay or figure, and loses no stall to a
    dead end. With neither of its members in force, the figures are all that's added.
11. No group in a plan has fewer than `min_group` stalls. Those that are left out add nothing to the
    count, the paint or a layout's rank, so rule 4 is about the stalls that stay.
12. A file without `min_group`, or with 1, loses no stall to it, and gets the same output either way.
13. A row that fits flush with a nearly straight edge is always tried there.
14. `min_group` never does worse than crossing off small groups by hand: no plan ranks below the same
    file's plan without it, with those crossed off.
15. The drawing shows its whole caption, allowing 0.6 of the font size for each character. It's only
    widened if the caption wouldn't fit.

## Other rules
The owner has decided these readings of SPEC.md.
- The two directions are the x and y axes of the lot file. Stalls are square to their aisle, and every
  aisle runs along an axis.
- A stall is "lost to an obstacle" if the chosen rows would gain it were that obstacle alone gone. Two
  obstacles that spoil the same stall are each charged nothing for it, so the numbers needn't add up
  to what clearing the whole lot would gain.
- "Near a doorway" is as near as the rows allow, in a straight line, unless the file sets
  `max_distance`. A walking route isn't planned.
- Aisles are two-way. Without `max_dead_end`, a dead end may be of any length, and no room is kept
  for turning around.
- Without `join_entrances`, each stall is reached from some entrance, so two entrances may serve
  separate parts of a lot, if that holds more stalls.
- Odd proportions are accepted, however much time and memory they take.
- An entrance is never closed to make room for accessible stalls, so rule 4 is about the layouts that
  keep every usable entrance. To try closing one, leave it out of the file.
- A driveway goes in along an axis. So an entrance in a sharp corner can be "blocked" though a car
  could follow the slanted side, and if it's the only one, the plan has no stalls.
- The street isn't planned, so a wall just outside a gate doesn't block it. An obstacle blocks an
  entrance only if it reaches into the lot or an apron.
- No striped strip is added beside an accessible stall. Include it in `width`.
- A turning bay that ties, but saves no stall, is left out. That happens at the end of a single row,
  where it would take the place of just the stalls that are past the limit.
- An accessible stall isn't let off `min_group`, even if the plan then falls short.
- Driveways and cross aisles are routed as if every stall stayed, whatever `min_group` and
  `max_dead_end` are. So one may strand a stall that another route would have kept.
- A blocked entrance isn't a shortfall, even with `join_entrances`, unless every entrance is blocked.
- An aisle with no stalls isn't a dead end.
- Ground that isn't reached is left empty, with no warning and exit code 0.
- A loss is counted with the accessible stalls placed afresh. If the plan has no stalls, it's counted
  with the pattern that's printed, though others tie.

A user would notice these too.
- Touching isn't overlapping: a stall or an aisle may touch the boundary or an obstacle.
- An obstacle may overlap another, or lie partly or wholly outside the lot.
- An outline that crosses or touches itself is refused, and so are an unknown member in the lot file
  and an accessible `width` that isn't more than `stall_width`.
- Two aisles are connected only if they share a square that's an aisle's width each way.
- Each entrance that has room for a driveway gets one, even if that costs stalls. It's one aisle
  wide, and stalls may back onto the rest of a wider entrance.
- An entrance is "blocked" if no full-width driveway can go straight in along an axis from any part of
  it, as behind a post. That's reported, and stalls may then stand in front of it.
- A slanted entrance's places are all along one axis: the one that's closer to square with its edge,
  or the other if that has no room and the edge is well slanted.
- A gatepost that's just off its edge counts as being at the edge's nearest point.
- A cross aisle can go straight through a gap that's exactly an aisle wide. A way that bends or
  slants, with little room to spare, may be missed.
- The ground between a slanted entrance and its driveway, the `apron` in the JSON, has no stalls.
- Stalls line only the row aisles, and not the cross aisles or driveways.
- The offset is the distance from the lot's south side, or west side for rows along y, to the first
  aisle. Offsets that are flush with a nearly straight edge or an entrance are tried besides the steps.
  Each counts once. If two in one direction tie, a step comes first, then an edge's, then an entrance's.
- A cross aisle is always tried flush with an exactly straight edge, but not with a nearly straight one.
- An accessible stall's distance is from the doorway to the stall's nearest point.
- A row's accessible stalls are side by side. They shift by up to half a stall to save an ordinary
  one, unless that would put them past `max_distance`.
- The count of stalls includes the accessible ones, and there are never more of those than requested.
- A stall has paint along both sides and its back, even against the boundary, and none at its front.
- A loss is never negative, and is counted with the winner's direction and offset, and with the
  driveways at whichever of the places that are tried ranks best. Planning again without the obstacle
  may gain more.
- An obstacle is charged only if the layout that gains the stalls uses some of its ground,
  which may be for a turning bay. That layout's turning bays are placed afresh.
- A stall that's only partly past the outermost outlet makes a dead end, as long as that part.
- To leave out the stalls past the limit, both rows are cut at the limit and filled again, so the
  stalls that stay may shift. Rows are cut at the limit beyond a turning bay too. The aisle stays whole.
- The limit needs a turning bay if the plan's stalls, just as they stand, would break it without that bay.
- Dead ends are settled one at a time, in the order of the aisles, and west or south end first. Each
  is then looked at again with the others settled.
- A turning bay only stands in a stretch of a row that's clear for at least a stall's width. In a
  stretch of over 1 km, its places among accessible stalls are tried at steps of more than 1 cm.
- Joining only adds aisles, and only between separate parts. No cross aisle is added just to be an outlet.
- A turning bay ends a group, as any gap does. Groups are counted after rows are cut at a dead end's
  limit, and a stall that's left out makes no dead end and needs no turning bay.
- An accessible stall counts as one of its group. It isn't put where its extra width would leave the
  group too small, so that stretch keeps its ordinary stalls.
- A way around the accessible stalls also spares the neighbors that their group needs.
- The winning pattern's way around the accessible places is tried with each place for a driveway, and
  is joined and given turning bays like any winner. If it wins, losses are also counted that way.
- A plan that's crossed off only wins if it ranks above the search's own. It keeps all of its aisles,
  even one that's left with no stalls, and its losses are also counted by crossing off.
- If crossing off keeps more accessible stalls without `join_entrances` than the plan has with it, that
  layout is joined and wins, for rule 9.
