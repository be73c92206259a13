import ./rows { Pattern }
import ./samples { plain_lot, random_lot, rect }

fn grid_of(lot: Lot, pattern: Pattern) -> Grid {
  Grid(lot, pattern.axis, rows.row_aisles(lot, pattern), [])
}

fn Grid.cell(self, x: Int, y: Int) -> Cell { @cells_in(rect(x, y, x + 600, y + 600))[0] }

test "a cross aisle costs the stalls that no longer fit on either side of it" {
  // Each row holds eight stalls, with 100 to spare.
  grid = grid_of(plain_lot(2100, 3200), Pattern { axis: :x, offset: 500 })
  expect grid.standing_cost(grid.cell(0, 500)) == 0
  expect grid.step_cost(grid.cell(250, 500), grid.cell(250, 600)) == 2 * grid.stall_cost() + 100
  expect grid.step_cost(grid.cell(300, 500), grid.cell(300, 600)) == 3 * grid.stall_cost() + 100
  expect grid.step_cost(grid.cell(250, 600), grid.cell(250, 700)) == 100
  expect grid.standing_cost(grid.cell(250, 1300)) == 4 * grid.stall_cost()
}

test "the grid has the row aisles' lanes, and reaches the far edge" {
  grid = grid_of(plain_lot(2033, 3300), Pattern { axis: :x, offset: 517 })
  expect grid.row_aisle_at(grid.cell(1433, 517)) == 0 and grid.row_aisle_at(grid.cell(0, 2117)) == 1
  expect grid.row_aisle_at(grid.cell(0, 500)) is none
}

test "the ground between two open neighbors is clear" (seed: u32, axis: Axis, pick: u16) {
  lot = random_lot(seed)
  grid = grid_of(lot, Pattern { axis, offset: 0 })
  for index in Int(pick) % 13..grid.cell_count() by 13 {
    cell = grid.cell_at(index)
    for next in [Cell { ..cell, column: cell.column + 1 }, Cell { ..cell, lane: cell.lane + 1 }] {
      if not grid.has_room_at(cell) or not grid.has_room_at(next) { continue }
      track = grid.square(cell).hull(grid.square(next))
      expect lot.boundary.encloses(track)
        and not lot.obstacles.any(each => each.shape.overlaps(track))
    }
  }
}
