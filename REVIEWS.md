# Reviews

## 2027-01-08, after `min_group` (e50716a)

**Tried.** About 20,000 made-up lots through the built program. Their plans were compared across
`min_group`, `max_dead_end` and `max_distance`, and with an obstacle removed, and some 4,000 of them
also went through the geometry checks of test/independent.py. By hand: bad and extreme members, a file
cut short or doubled, odd names, a repeated gate or tree, and lots of a few hundred stalls with 1,000
corners, 70 bollards or 200 accessible stalls (11 seconds at most, but 47 with a `step` of 1). There
was no panic, and no stall, aisle, group or dead end broke a rule.

The lots below all have `"stall_width": 250, "stall_depth": 500, "aisle_width": 600`.

### Bug: `min_group` loses stalls from a plan that has no small group

    {"boundary": [[0, 0], [3000, 0], [3400, 2800], [-100, 2800]],
     "entrances": [{"name": "gate", "from": [600, 0], "to": [1200, 0]}],
     "stall_width": 250, "stall_depth": 500, "aisle_width": 600,
     "accessible": {"count": 4, "width": 360, "doorway": [3150, 1050], "max_distance": 500},
     "min_group": 4}

- **Right answer:** at least 30 stalls. Without `min_group`, the program prints 30, with all 4
  accessible ones, in groups of 4, 5, 4, 4 and 13. None is too small, and the ticket says that a group
  of exactly `min_group` stays. The setting replaces crossing off by hand, which would lose nothing.
- **It printed** 25 stalls, with rows along y, and exited with 0.

It happens with 2 as well. This plain rectangle has 30 stalls without `min_group`, in groups of 7, 6,
7 and 10, and 29 with it:

    {"boundary": [[0, 0], [3700, 0], [3700, 2500], [0, 2500]],
     "entrances": [{"name": "gate", "from": [0, 700], "to": [0, 100]}],
     "stall_width": 250, "stall_depth": 500, "aisle_width": 600,
     "accessible": {"count": 3, "width": 360, "doorway": [2100, 0], "max_distance": 1000},
     "min_group": 2}

Of 8,535 lots with a `max_distance` of 1000 or less, 30 did worse with 2, 3 or 4 than crossing off by
hand, by up to 5 stalls. It also happens with `join_entrances`. None lost an accessible stall that
crossing off would have kept.

### For the owner to decide

NOTES.md or README.md allows each of these, but a user could be hurt.

1. **Should a cross aisle be routed to keep groups whole?** Take an empty lot of 5000 by 3200, with a
   gate from `[2200, 0]` to `[2800, 0]` and `min_group` 4. The cross aisle goes at x 3550 and strands
   three stalls in each of two rows, leaving 64. At x 0 it would leave 70.
2. **Should an accessible stall be let off `min_group`?** Take a lot of 3000 by 1600, with a gate from
   `[0, 500]` to `[0, 1100]`, a lamp of radius 25 at `[425, 250]` and `min_group` 2. Ask for one
   accessible stall, 360 wide, within 100 of `[0, 0]`. It fits in that corner, but the program says
   "found room for only 0 of the 1 accessible stalls", with no word of `min_group`. Likewise, when
   `min_group` leaves out every stall, it says "found no stall that a car can reach".
3. **Should a blocked entrance be a shortfall with `join_entrances`?** In that lot of 3000 by 1600, add
   a gate from `[1500, 0]` to `[2100, 0]`, with a post of radius 10 at `[1800, 10]`. The gate is listed
   as blocked, but stalls are painted across it, and the plan has 1 part and exits with 0.
4. **Should a loss also be counted with the accessible stalls left where they are?** Here the tree is
   charged 0, though without it a stall fits at x 610 to 860, y 1200 to 1700, with nothing else moved.
   Planned without the tree, an accessible stall moves nearer and uses that room, so the total stays 40.

       {"boundary": [[0, 0], [3700, 0], [3400, 3400], [0, 3400]],
        "obstacles": [{"name": "tree", "center": [800, 1300], "radius": 100},
          {"name": "shed", "corners": [[1550, 1200], [1950, 1200], [1950, 1700], [1550, 1700]]}],
        "entrances": [{"name": "a", "from": [2000, 0], "to": [2600, 0]},
          {"name": "b", "from": [3612, 996], "to": [3559, 1599]}],
        "stall_width": 250, "stall_depth": 500, "aisle_width": 600, "min_group": 2,
        "accessible": {"count": 6, "width": 360, "doorway": [0, 400], "max_distance": 2000}}

5. **Should an aisle with no stalls count as a dead end?** In the lot of 3000 by 1600 with its one west
   gate, cover both rows from x 600 to 3000 with flower beds, and set `max_dead_end` to 0. The plan says
   that its longest dead end is 0, but draws the aisle on for 24 m, with nowhere to turn.
