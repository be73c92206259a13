import ./lots { Lot }
import ./rows { Pattern }
import ./samples { plain_lot, rect, shed }

// The legs from the square at (x, 500), which is in the first row aisle, to the second row aisle.
fn legs_to_second_aisle(lot: Lot, x: Int) -> List<Rect>? {
  places = Grid(lot, :x, rows.row_aisles(lot, Pattern { axis: :x, offset: 500 }), [])
  var search = Search(places)
  cell = places.cells_in(rect(x, 500, x + 600, 1100))[0]
  search.add_start(places, Pose { cell, is_along: true }, 0, origin: 7)

  path = try search.path_to_row_aisle(places, index => index == 1)
  expect path.origin == 7
  legs(path.poses.map(pose => places.square(pose.cell)))
}

test "a path goes along its aisle to cross where the fewest stalls are lost" {
  // The rows hold eight stalls with 100 to spare, so only a multiple of 250 costs two and not
  // three.
  expect legs_to_second_aisle(plain_lot(2100, 3200), 300)
    == [rect(250, 500, 900, 1100), rect(250, 500, 850, 2700)]
}

test "there's no path through a gap that's narrower than an aisle" {
  wall = shed([(0, 1550), (1500, 1550), (1500, 1650), (0, 1650)])
  expect legs_to_second_aisle(Lot { ..plain_lot(2099, 3200), obstacles: [wall] }, 0) is none
  expect legs_to_second_aisle(Lot { ..plain_lot(2100, 3200), obstacles: [wall] }, 0)
    == [rect(0, 500, 2100, 1100), rect(1500, 500, 2100, 2700)]
}

test "legs overlap at each bend" {
  trail = [rect(0, 0, 6, 6), rect(0, 0, 6, 6), rect(2, 0, 8, 6), rect(2, 3, 8, 9), rect(1, 3, 7, 9)]
  expect legs(trail) == [rect(0, 0, 8, 6), rect(2, 0, 8, 9), rect(1, 3, 8, 9)]
}
