import ./layouts { AisleKind }
import ./samples { plain_lot, rect }

fn lot() -> Lot { plain_lot(9000, 9000) }

// A row aisle straight in from the entrance, with a stall from 7000 to 7250, and more aisles.
fn layout_with(more: [(AisleKind, Rect)]) -> Layout {
  var aisles: List<Aisle> = [Aisle { area: rect(0, 500, 9000, 1100), kind: :row }]
  for (kind, area) in more { aisles.push(Aisle { area, kind }) }
  Layout {
    stalls: [Stall { area: rect(7000, 0, 7250, 500), front: :north }],
    aisles,
    aprons: [Apron { entrance: 0, axis: :x, area: rect(0, 500, 0, 1100) }],
  }
}

test "aisles are in one part just if a chain of full squares connects them" {
  top = each(2699, 2700)
  layout = layout_with([(:row, rect(0, 2100, 9000, 2700)), (:cross, rect(0, 500, 600, top))])
  expect parts(lot(), layout.aisles) == if top == 2700 { [[0, 2, 1]] } else { [[0, 2], [1]] }
}

test "no aisles make no part and no dead end" {
  expect parts(lot(), []).is_empty()
  expect longest_dead_end(lot(), Layout { stalls: [], aisles: [], aprons: [] }) == 0
}

test "a dead end runs from the entrance's first square to the last stall of either row" {
  var layout = layout_with([])
  expect longest_dead_end(lot(), layout) == 7250 - 600

  layout.stalls.insert(each(0, 1), Stall { area: rect(7100, 1100, 7350, 1600), front: :south })
  expect longest_dead_end(lot(), layout) == 7350 - 600
}

test "a cross aisle to another row is an outlet" {
  (left, expected) = each((3000, 3650), (6500, 150), (6650, 0), (8000, 0))
  layout =
    layout_with([(:cross, rect(left, 500, left + 600, 2700)), (:row, rect(0, 2100, 9000, 2700))])
  expect longest_dead_end(lot(), layout) == expected
}

test "both ends count" {
  var layout =
    layout_with([(:cross, rect(8000, 500, 8600, 2700)), (:row, rect(0, 2100, 9000, 2700))])
  layout.stalls.push(Stall { area: rect(100, 2700, 350, 3200), front: :south })
  expect longest_dead_end(lot(), layout) == 7900
}

test "a side aisle that leads nowhere, or back to the same row, is no outlet" {
  around: List<(AisleKind, Rect)> = [
    (:cross, rect(3000, 500, 3600, 2700)),
    (:cross, rect(3000, 2100, 5600, 2700)),
    (:cross, rect(5000, 500, 5600, 2700)),
  ]
  expect longest_dead_end(lot(), layout_with(around[..each(1..=3)])) == 7250 - 600
}

test "a turning bay is an outlet of the aisle that it opens onto" {
  var layout = layout_with([])
  (front, expected) = each((Side.south, 650), (Side.north, 6650))
  layout.turning_bays.push(layouts.TurningBay { area: rect(6000, 1100, 6600, 1600), front })
  expect longest_dead_end(lot(), layout) == expected
}
