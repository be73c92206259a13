// Cross aisles that go around the accessible stalls' places.
import server/scenarios
import /src/lot_files { Accessible, LotFile, post, rectangle, with_one_gate }
import ./running { expect_plan }

test "a cross aisle goes around the doorway, even though the request is met" with scenarios {
  lot = LotFile {
    ..with_one_gate(rectangle(5000, 4400), (0, 900), (0, 300)),
    obstacles: [post("tree", (500, 2750), 100)],
    accessible: Accessible { count: 3, doorway: (3200, 0) },
  }

  expected = """
    Stalls      89
    Accessible  3 of them, for 3 requested
    Rows        along y at offset 600, the best of 64 patterns
    Paint       65720 cm in 83 lines

    Entrances
      gate  open

    Stalls lost to each obstacle
      tree  1

    Aisles
      driveway  x 0 to 1200     y 300 to 900
      row       x 600 to 1200   y 0 to 4400
      cross     x 600 to 2800   y 300 to 900
      row       x 2200 to 2800  y 0 to 4400
      cross     x 2200 to 4400  y 2300 to 2900
      row       x 3800 to 4400  y 0 to 4400
    """
  expect_plan(lot, expected)
}

test "a tree is charged for the stalls that the winning detour would gain" with scenarios {
  lot = LotFile {
    ..with_one_gate([(0, 0), (3600, 0), (3300, 2700), (0, 2700)], (500, 0), (1100, 0)),
    obstacles: [post("tree", (2400, 2200), 25)],
    accessible: Accessible { count: 2, doorway: (850, 2300), max_distance: 500 },
    step: 200,
    min_group: 3,
  }

  expected = """
    Stalls      31
    Accessible  2 of them, for 2 requested
    Rows        along y at offset 500, the best of 18 patterns
    Paint       24010 cm in 38 lines

    Entrances
      gate  open

    Stalls lost to each obstacle
      tree  4

    Aisles
      row    x 500 to 1100   y 0 to 2700
      cross  x 500 to 2700   y 50 to 650
      row    x 2100 to 2700  y 0 to 2175
    """
  expect_plan(lot, expected)
}
