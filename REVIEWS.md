# Reviews

## 2027-01-08, after `min_group` (e50716a)

**Tried.** About 20,000 made-up lots through the built program. Their plans were compared across
`min_group`, `max_dead_end` and `max_distance`, and with an obstacle removed, and some 4,000 of them
also went through the geometry checks of test/independent.py. By hand: bad and extreme members, a file
cut short or doubled, odd names, a repeated gate or tree, and lots of a few hundred stalls with 1,000
corners, 70 bollards or 200 accessible stalls (11 seconds at most, but 47 with a `step` of 1). There
was no panic, and no stall, aisle, group or dead end broke a rule.

The lots below all have `"stall_width": 250, "stall_depth": 500, "aisle_width": 600`.

### Bug: `min_group` loses stalls from a plan that has no small group

    {"boundary": [[0, 0], [3000, 0], [3400, 2800], [-100, 2800]],
     "entrances": [{"name": "gate", "from": [600, 0], "to": [1200, 0]}],
     "stall_width": 250, "stall_depth": 500, "aisle_width": 600,
     "accessible": {"count": 4, "width": 360, "doorway": [3150, 1050], "max_distance": 500},
     "min_group": 4}

- **Right answer:** at least 30 stalls. Without `min_group`, the program prints 30, with all 4
  accessible ones, in groups of 4, 5, 4, 4 and 13. None is too small, and the ticket says that a group
  of exactly `min_group` stays. The setting replaces crossing off by hand, which would lose nothing.
- **It printed** 25 stalls, with rows along y, and exited with 0.

It happens with 2 as well. This plain rectangle has 30 stalls without `min_group`, in groups of 7, 6,
7 and 10, and 29 with it:

    {"boundary": [[0, 0], [3700, 0], [3700, 2500], [0, 2500]],
     "entrances": [{"name": "gate", "from": [0, 700], "to": [0, 100]}],
     "stall_width": 250, "stall_depth": 500, "aisle_width": 600,
     "accessible": {"count": 3, "width": 360, "doorway": [2100, 0], "max_distance": 1000},
     "min_group": 2}

Of 8,535 lots with a `max_distance` of 1000 or less, 30 did worse with 2, 3 or 4 than crossing off by
hand, by up to 5 stalls. It also happens with `join_entrances`. None lost an accessible stall that
crossing off would have kept.

### For the owner to decide

NOTES.md or README.md allows each of these, but a user could be hurt.

1. **Should a cross aisle be routed to keep groups whole?** Take an empty lot of 5000 by 3200, with a
   gate from `[2200, 0]` to `[2800, 0]` and `min_group` 4. The cross aisle goes at x 3550 and strands
   three stalls in each of two rows, leaving 64. At x 0 it would leave 70.
2. **Should an accessible stall be let off `min_group`?** Take a lot of 3000 by 1600, with a gate from
   `[0, 500]` to `[0, 1100]`, a lamp of radius 25 at `[425, 250]` and `min_group` 2. Ask for one
   accessible stall, 360 wide, within 100 of `[0, 0]`. It fits in that corner, but the program says
   "found room for only 0 of the 1 accessible stalls", with no word of `min_group`. Likewise, when
   `min_group` leaves out every stall, it says "found no stall that a car can reach".
3. **Should a blocked entrance be a shortfall with `join_entrances`?** In that lot of 3000 by 1600, add
   a gate from `[1500, 0]` to `[2100, 0]`, with a post of radius 10 at `[1800, 10]`. The gate is listed
   as blocked, but stalls are painted across it, and the plan has 1 part and exits with 0.
4. **Should a loss also be counted with the accessible stalls left where they are?** Here the tree is
   charged 0, though without it a stall fits at x 610 to 860, y 1200 to 1700, with nothing else moved.
   Planned without the tree, an accessible stall moves nearer and uses that room, so the total stays 40.

       {"boundary": [[0, 0], [3700, 0], [3400, 3400], [0, 3400]],
        "obstacles": [{"name": "tree", "center": [800, 1300], "radius": 100},
          {"name": "shed", "corners": [[1550, 1200], [1950, 1200], [1950, 1700], [1550, 1700]]}],
        "entrances": [{"name": "a", "from": [2000, 0], "to": [2600, 0]},
          {"name": "b", "from": [3612, 996], "to": [3559, 1599]}],
        "stall_width": 250, "stall_depth": 500, "aisle_width": 600, "min_group": 2,
        "accessible": {"count": 6, "width": 360, "doorway": [0, 400], "max_distance": 2000}}

5. **Should an aisle with no stalls count as a dead end?** In the lot of 3000 by 1600 with its one west
   gate, cover both rows from x 600 to 3000 with flower beds, and set `max_dead_end` to 0. The plan says
   that its longest dead end is 0, but draws the aisle on for 24 m, with nowhere to turn.

## 2027-01-08, a second look at the same code (a7bcd1b)

**Tried.** About 14,000 made-up lots through the built program. Plans were compared with the lot turned
around, the entrances in reverse order, more accessible stalls requested, joining on and off, and a
lamp added inside the lot or far outside. Some 3,400 had odd proportions, such as stalls wider than
the aisle, and went through test/independent.py. The 75 plans that stayed in parts were searched for a
join by another method. By hand: lanes that slant or bend, edges 1 cm out of square, a byte order mark,
repeated and null members, a full disk, the drawing's frame, and lots of some 300 stalls with a line of
bollards, 64-cornered trees or 600 trees, most of them outside (13 seconds at most). There was no panic,
no plan broke a rule, and joining never cost an accessible stall.

The lots below all have `"stall_width": 250, "stall_depth": 500, "aisle_width": 600`.

### Small bug: the drawing of a long north-south lot cuts off its count of stalls

Run this with `--format svg`:

    {"boundary": [[0, 0], [1600, 0], [1600, 20000], [0, 20000]],
     "entrances": [{"name": "gate", "from": [500, 0], "to": [1100, 0]}],
     "stall_width": 250, "stall_depth": 500, "aisle_width": 600}

- **Right answer:** the whole caption, "160 stalls, 0 accessible, 121,000 cm of paint", is within the
  picture. It's the only place where the drawing gives the count.
- **It printed** a `viewBox` 4940 wide, and a caption of font size 334, which is 7468 wide in DejaVu
  Sans. That leaves "lls, 0 accessible, 121,000 cm". With 10000 for 20000, the 8 of "80 stalls" is
  outside, so it reads "0 stalls".

Those widths come from the font's own tables, since there was no browser to draw it. It matters where
the picture is shown at its own shape, as in a document. A wide browser window should show it all.

### For the owner to decide

SPEC.md, NOTES.md or README.md allows each of these, but a user could be hurt.

1. **Should an edge that's nearly straight get a flush offset too?** An empty lot of 6000 by 1640, with
   a gate from `[0, 400]` to `[0, 1300]`, has 48 stalls. Move its east end north by 1 cm, to
   `[[0, 0], [6000, 1], [6000, 1641], [0, 1640]]`, and it has 24 and exits with 0, though there's still
   room to spare for both rows. A `step` of 1 finds the 48. Few measured lots are exactly square.
2. **Should the plan say when most of the lot wasn't reached?** Here a lane over 7 m wide leads, at
   under 9 degrees, to a lot of 70 by 32 m. The plan has 2 stalls, and exits with 0 and no warning.
   With the lane and gate 25 cm wider, it has 103.

       {"boundary": [[0, 0], [725, 0], [1025, 2000], [6000, 2000], [6000, 5200], [-1000, 5200],
          [-1000, 2000], [300, 2000]],
        "entrances": [{"name": "gate", "from": [0, 0], "to": [725, 0]}],
        "stall_width": 250, "stall_depth": 500, "aisle_width": 600}

3. **Should a cross aisle be routed with `max_dead_end` in mind?** Take the empty lot
   `[[0, 0], [5400, 0], [5100, 2600], [100, 2600]]`, with a gate from `[4100, 0]` to `[4700, 0]` and a
   limit of 1500. The cross aisles go along the north side, so it has two turning bays and 43 stalls.
   With every coordinate negated, the same lot has no turning bay and 48. The order of the entrances
   also changed the count in 66 of the made-up lots, by up to 4.
4. **Should cross aisles go around the best accessible places, even if the request is met?** Take a lot
   of 5000 by 4400, with a gate from `[0, 900]` to `[0, 300]` and a tree of radius 100 at `[500, 2750]`.
   Ask for 3 accessible stalls, 360 wide, near `[3200, 0]`. A cross aisle passes the doorway, and they're
   9 to 12 m away. With a `max_distance` of 600, the same rows have them within 4 m, and still 89 in all.
5. **Which rows should a loss be counted with, if the plan has no stalls?** Every pattern ties, so it's
   the first. An empty lot of 1600 by 5000, with a gate from `[500, 0]` to `[1100, 0]`, has 40 stalls. A
   post of radius 10 at `[800, 100]` blocks the gate, and is charged 26, or 0 with `min_group` 7.
