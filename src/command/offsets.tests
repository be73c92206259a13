// The offsets that are tried besides the steps.
import server/scenarios
import /src/lot_files { LotFile, block, rectangle, with_one_gate }
import ./running { expect_plan, run }

test "an aisle lines up with its entrance's high end" with scenarios {
  // The curbs leave room for both rows at just one offset, which no step or edge gives.
  lot = LotFile {
    ..with_one_gate(rectangle(750, 1700), (0, 300), (0, 1133)),
    obstacles: [
      block("south curb", (0, 0), (750, 33)),
      block("north curb", (0, 1633), (750, 1700)),
    ],
  }

  expected = """
    Stalls      6
    Accessible  0 of them, for 0 requested
    Rows        along x at offset 533, the best of 30 patterns
    Paint       5500 cm in 10 lines

    Entrances
      gate  open

    Stalls lost to each obstacle
      south curb  0
      north curb  0

    Aisles
      row  x 0 to 750  y 533 to 1133
    """
  expect_plan(lot, expected)
}

test "a lot that's 1 cm out of square keeps both of its rows" with scenarios {
  lot = with_one_gate([(0, 0), (6000, 1), (6000, 1641), (0, 1640)], (0, 400), (0, 1300))
  expected = """
    Stalls      48
    Accessible  0 of them, for 0 requested
    Rows        along x at offset 501, the best of 57 patterns
    Paint       37000 cm in 52 lines

    Entrances
      gate  open

    Aisles
      row  x 0 to 6000  y 501 to 1101
    """
  expect_plan(lot, expected)
}

test "an edge that strays by 1 cm in 50 gets a flush row" with scenarios {
  lot = with_one_gate([(0, 0), (60, 3000), (1720, 3000), (1660, 0)], (400, 0), (1300, 0))
  printed = run(lot, "-f json").stdout
  expect printed.starts_with(
    `{"stall_count":24,"accessible_count":0,"accessible_requested":0,"paint_length":19000,`
      + `"pattern":{"rows_along":"y","offset":560,"patterns_tried":58},`
  )
  expect printed.contains(`"aisles":[{"kind":"row","x":[560,1160],"y":[0,3000]}],`)
}

test "an edge that strays any more gets none" with scenarios {
  lot = with_one_gate([(0, 0), (61, 3000), (1722, 3000), (1661, 0)], (400, 0), (1300, 0))
  expected = """
    Stalls      21
    Accessible  0 of them, for 0 requested
    Rows        along y at offset 550, the best of 55 patterns
    Paint       16750 cm in 25 lines

    Entrances
      gate  open

    Aisles
      row  x 550 to 1150  y 0 to 3000
    """
  expect_plan(lot, expected)
}
