import ./audit
import ./layouts { Layout }
import ./rows { Pattern }
import ./samples { lot_of, plain_lot, random_lot, rect, shed, tree }

fn aisles_of(lot: Lot, axis: Axis, offset: Int) -> List<(layouts.AisleKind, Rect)> {
  connect(lot, axis, rows.bays(lot, Pattern { axis, offset }))
    .flat_map(branch => branch.aisles())
    .map(aisle => (aisle.kind, aisle.area))
}

test "a bay in line with the entrance needs no driveway, and cross aisles line up" {
  found = aisles_of(plain_lot(2100, 4800), :x, 500)
  expect found.map(each => each.0) == [:row, :cross, :row, :cross, :row]
  expect found[1].1.x == found[3].1.x
}

test "a driveway crosses a row to reach its aisle" {
  expect aisles_of(plain_lot(1600, 3000), :y, 500)
    == [(:driveway, rect(0, 500, 1100, 1100)), (:row, rect(500, 0, 1100, 3000))]
}

test "a driveway follows a narrow lane around a bend" {
  lot = lot_of(
    [
      (0, 0),
      (1637, 0),
      (1637, 2000),
      (4000, 2000),
      (4000, 3600),
      (1037, 3600),
      (1037, 600),
      (0, 600),
    ],
    [((0, 0), (0, 600))],
  )
  expect aisles_of(lot, :x, 900) == [
    (:driveway, rect(0, 0, 1637, 600)),
    (:driveway, rect(1037, 0, 1637, 1500)),
    (:row, rect(1037, 900, 1637, 1500)),  // The pattern has a tiny bay in the lane itself.
    (:cross, rect(1037, 900, 1637, 3100)),
    (:row, rect(1037, 2500, 4000, 3100)),
  ]
}

test "a bay behind a wall is connected only if it has an entrance of its own" {
  var lot = lot_of(
    [(0, 0), (2000, 0), (2000, 3200), (0, 3200)],
    [((0, 500), (0, 1100)), ((0, 2100), (0, 2700))],
  )
  lot.obstacles.push(shed([(0, 1590), (2000, 1590), (2000, 1600), (0, 1600)]))
  expect aisles_of(lot, :x, 500)
    == [(:row, rect(0, 500, 2000, 1100)), (:row, rect(0, 2100, 2000, 2700))]

  lot.obstacles.push(tree(0, 2400, 20))
  expect aisles_of(lot, :x, 500) == [(:row, rect(0, 500, 2000, 1100))]
}

test "every network passes the audit, and serves every open entrance" (
  seed: u32,
  axis: Axis,
  offset: u16,
) {
  lot = random_lot(seed)
  branches = connect(lot, axis, rows.bays(lot, Pattern { axis, offset: Int(offset) * 7 % 1600 }))
  aprons = branches.filter_map(branch => if branch.root is :apron(apron) { apron } else { none })
  layout = Layout { stalls: [], aisles: branches.flat_map(branch => branch.aisles()), aprons }
  expect audit.find_fault(lot, layout) is none

  for index, entrance in lot.entrances {
    if not outermost_approaches(lot, entrance).is_empty() {
      expect aprons.any(apron => apron.entrance == index)
    }
  }
}
