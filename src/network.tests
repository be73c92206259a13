import random
import ./audit
import ./layouts { Layout }
import ./rows { Pattern }
import ./samples { drawn_pattern, flipped, lot_of, plain_lot, random_lot, rect, shed, tree }

fn aisles_of(lot: Lot, axis: Axis, offset: Int) -> List<(layouts.AisleKind, Rect)> {
  connect(lot, axis, rows.row_aisles(lot, Pattern { axis, offset }))
    .flat_map(branch => branch.aisles())
    .map(aisle => (aisle.kind, aisle.area))
}

test "a row aisle in line with the entrance needs no driveway, and cross aisles line up" {
  found = aisles_of(plain_lot(2100, 4800), :x, 500)
  expect found.map(each => each.0) == [:row, :cross, :row, :cross, :row]
  expect found[1].1.x == found[3].1.x
}

test "a driveway crosses a row to reach its aisle" {
  expect aisles_of(plain_lot(1600, 3000), :y, 500)
    == [(:driveway, rect(0, 500, 1100, 1100)), (:row, rect(500, 0, 1100, 3000))]
}

test "a driveway follows a narrow lane around a bend" {
  lot = lot_of(
    [
      (0, 0),
      (1637, 0),
      (1637, 2000),
      (4000, 2000),
      (4000, 3600),
      (1037, 3600),
      (1037, 600),
      (0, 600),
    ],
    [((0, 0), (0, 600))],
  )
  expect aisles_of(lot, :x, 900) == [
    (:driveway, rect(0, 0, 1637, 600)),
    (:driveway, rect(1037, 0, 1637, 1500)),
    (:row, rect(1037, 900, 1637, 1500)),  // The pattern has a tiny row aisle in the lane itself.
    (:cross, rect(1037, 900, 1637, 3100)),
    (:row, rect(1037, 2500, 4000, 3100)),
  ]
}

test "a row aisle behind a wall is connected only if it has an entrance of its own" {
  var lot = plain_lot(2000, 3200, [((0, 500), (0, 1100)), ((0, 2100), (0, 2700))])
  lot.obstacles.push(shed([(0, 1590), (2000, 1590), (2000, 1600), (0, 1600)]))
  expect aisles_of(lot, :x, 500)
    == [(:row, rect(0, 500, 2000, 1100)), (:row, rect(0, 2100, 2000, 2700))]

  lot.obstacles.push(tree(0, 2400, 20))
  expect aisles_of(lot, :x, 500) == [(:row, rect(0, 500, 2000, 1100))]
}

type Barrier = sheds | trees | notches

// A lot that's cut in two at y = 3000, but for a gap from `left` to `right`.
fn divided_lot(barrier: Barrier, left: Int, right: Int, is_flipped: Bool) -> Lot {
  var corners: List<(Int, Int)> = [(0, 0), (3000, 0)]
  if barrier is :notches { corners += [(3000, 2900), (right, 3000), (3000, 3100)] }
  corners += [(3000, 6000), (0, 6000)]
  if barrier is :notches { corners += [(0, 3100), (left, 3000), (0, 2900)] }

  gate = (flipped((0, 500), is_flipped), flipped((0, 1100), is_flipped))
  var lot = lot_of(corners.map(corner => flipped(corner, is_flipped)), [gate])
  for (near, far) in [(left, left - 1800), (right, right + 1800)] {
    wall = [(near, 3000), (far, 3000), (far, 3010), (near, 3010)]
    (x, y) = flipped(((near + far) / 2, 3000), is_flipped)
    match barrier {
      :sheds => lot.obstacles.push(shed(wall.map(corner => flipped(corner, is_flipped))))
      :trees => lot.obstacles.push(tree(x, y, 900))
      :notches => {}
    }
  }

  lot
}

test "a gap is driven through just when it's an aisle wide" (
  seed: u32,
  barrier: Barrier,
  axis: Axis,
  is_flipped: Bool,
) {
  var rng = random.new(seed)
  left = 600 + rng.below(1000)
  width = each(599, 600, 601 + rng.below(100))
  lot = divided_lot(barrier, left, left + width, is_flipped)

  row_aisles = rows.row_aisles(lot, Pattern { axis, offset: rng.below(1600) })
  reached = connect(lot, axis, row_aisles).filter_map(branch => branch.row_aisle)
  beyond = if is_flipped { Axis.x } else { Axis.y }
  expect reached.any(aisle => aisle.area.on(beyond).high > 4000) == (width >= 600)
}

test "every network passes the audit, and serves every open entrance" (
  seed: u32,
  axis: Axis,
  offset: u16,
) {
  lot = random_lot(seed)
  branches = connect(lot, axis, rows.row_aisles(lot, drawn_pattern(axis, offset)))
  aprons = branches.filter_map(branch => if branch.root is :apron(apron) { apron } else { none })
  layout = Layout { stalls: [], aisles: branches.flat_map(branch => branch.aisles()), aprons }
  expect audit.find_fault(lot, layout) is none

  for index, entrance in lot.entrances {
    if not outermost_approaches(lot, entrance).is_empty() {
      expect aprons.any(apron => apron.entrance == index)
    }
  }
}
