import ./samples { plain_lot, rect, tree }

test "patterns go in both directions, at every step and flush with the far edge" {
  lot = Lot { ..plain_lot(3200, 3233), step: 400 }
  offsets = Axis.all.map(axis => {
    patterns(lot).filter(pattern => pattern.axis == axis).map(pattern => pattern.offset).sorted()
  })

  expect offsets[0] == [0, 100, 500, 533, 900, 1033, 1300]
  expect offsets[1] == [0, 100, 500, 900, 1000, 1300]
}

test "offsets that put no aisle in the lot aren't stepped through" {
  expect patterns(Lot { ..plain_lot(1100, 1100), stall_depth: 100_000_000 }).size < 30
}

test "a bay has a row on each side that fits" {
  found = bays(plain_lot(2000, 2700), Pattern { axis: :x, offset: 500 })
  expect found.map(bay => bay.aisle) == [rect(0, 500, 2000, 1100), rect(0, 2100, 2000, 2700)]
  expect found[0].runs.map(run => (run.area(), run.front))
    == [(rect(0, 0, 2000, 500), :north), (rect(0, 1100, 2000, 1600), :south)]
  expect found[1].runs.map(run => run.area()) == [rect(0, 1600, 2000, 2100)]
}

test "a tree in the aisle splits a bay, and one in a row splits a run" {
  lot = Lot { ..plain_lot(1600, 3000), obstacles: [tree(800, 1000, 50), tree(200, 2000, 50)] }
  found = bays(lot, Pattern { axis: :y, offset: 500 })
  expect found.map(bay => bay.aisle) == [rect(500, 0, 1100, 950), rect(500, 1050, 1100, 3000)]
  expect found[1].runs.map(run => run.area())
    == [rect(0, 1050, 500, 1950), rect(0, 2050, 500, 3000), rect(1100, 1050, 1600, 3000)]
}
