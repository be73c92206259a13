# Notes

## Open questions
SPEC.md is a short brief. These are the readings that the owner should confirm.

- **Which two directions?** The x and y axes of the lot file. Stalls are square to their aisle, and
  every aisle runs along an axis, so a lot should be measured with one axis along its main edge.
- **What is a stall "lost to an obstacle"?** One that the chosen rows would gain if that obstacle
  alone were gone. Two obstacles that spoil the same stall are each charged nothing for it, so the
  numbers needn't add up to what clearing the whole lot would gain.
- **How near is "near a doorway"?** As near as the rows allow, in a straight line, unless the file
  sets `max_distance`. A walking route isn't planned.
- **May an aisle be a dead end?** Yes. Aisles are two-way, and no room is kept for turning around.

## Rules that must always hold
1. Every stall that's counted lies wholly within the lot, and is clear of every obstacle.
2. I can drive to every stall: its whole front is on a full-width aisle, and full-width aisles lead
   there from an entrance.
3. Every stall is the size that I asked for, and no stall overlaps another stall or an aisle.
4. A layout without the accessible stalls that I asked for never beats one that has them.
5. Every stall's lines are painted, and a line that two stalls share is measured once.
