// Where driveways go, and which entrances are blocked.
import server/scenarios { CommandResult }
import /src/lot_files { Accessible, LotFile, block, rectangle, with_one_gate }
import ./running { expect_plan, run }

test "a driveway moves to its entrance's high end for the accessible stalls" with scenarios {
  lot = LotFile {
    ..with_one_gate(rectangle(2400, 1600), (500, 0), (1320, 0)),
    accessible: Accessible { count: 2, doorway: (400, 0), max_distance: 300 },
  }

  expected = """
    Stalls      15
    Accessible  2 of them, for 2 requested
    Rows        along x at offset 500, the best of 54 patterns
    Paint       12970 cm in 21 lines

    Entrances
      gate  open

    Aisles
      driveway  x 720 to 1320  y 0 to 1100
      row       x 0 to 2400    y 500 to 1100
    """
  expect_plan(lot, expected)
}

test "a driveway moves to its entrance's low end for the accessible stalls" with scenarios {
  lot = LotFile {
    ..with_one_gate(rectangle(3000, 1600), (1320, 0), (2220, 0)),
    accessible: Accessible { count: 3, doorway: (2500, 0), max_distance: 300 },
  }

  expected = """
    Stalls      20
    Accessible  3 of them, for 3 requested
    Rows        along x at offset 500, the best of 55 patterns
    Paint       16830 cm in 26 lines

    Entrances
      gate  open

    Aisles
      driveway  x 1320 to 1920  y 0 to 1100
      row       x 0 to 3000     y 500 to 1100
    """
  expect_plan(lot, expected)
}

test "a driveway leads to the larger side of a wall" with scenarios {
  lot = LotFile {
    ..with_one_gate(rectangle(3070, 1600), (500, 0), (1820, 0)),
    obstacles: [block("wall", (1200, 0), (1220, 1600))],
  }

  expected = """
    Stalls      12
    Accessible  0 of them, for 0 requested
    Rows        along x at offset 500, the best of 56 patterns
    Paint       10000 cm in 16 lines

    Entrances
      gate  open

    Stalls lost to each obstacle
      wall  9

    Aisles
      driveway  x 1220 to 1820  y 0 to 1100
      row       x 1220 to 3070  y 500 to 1100
    """
  expect_plan(lot, expected)
}

test "a gate in a sharp corner is blocked, until it reaches farther from the corner"
    with scenarios {
  boundary = [(0, 0), (5000, 0), (5000, 3200), (800, 3200)]
  expected = """
    Stalls      0
    Accessible  0 of them, for 0 requested
    Rows        along x at offset 500, the best of 64 patterns
    Paint       0 cm in 0 lines

    Entrances
      gate  blocked

    """
  expect run(with_one_gate(boundary, (0, 0), (700, 0))) == CommandResult {
    exit_code: 1,
    stdout: expected,
    stderr: "parkplan: no entrance has room for a full-width driveway\n",
  }

  expect run(with_one_gate(boundary, (0, 0), (750, 0))).exit_code == 0
}

test "the JSON gives a slanted entrance's apron" with scenarios {
  lot = with_one_gate([(0, 0), (2160, 0), (2160, 1600), (160, 1600)], (50, 500), (110, 1100))
  planned = run(lot, "--format json")
  expect planned.exit_code == 0
    and planned.stdout.starts_with(
      `{"stall_count":16,"accessible_count":0,"accessible_requested":0,"paint_length":13000,`
        + `"pattern":{"rows_along":"x","offset":500,"patterns_tried":55},`
        + `"entrances":[{"name":"gate","open":true,"apron":{"x":[50,110],"y":[500,1100]}}],`
        + `"obstacles":[],"aisles":[{"kind":"row","x":[110,2160],"y":[500,1100]}],`
        + `"stalls":[{"x":[110,360],"y":[0,500],"opens":"north","accessible":false},`
    )
}
