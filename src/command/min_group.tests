// Leaving out the stalls in groups that are smaller than `min_group`.
import server/scenarios { CommandResult }
import /src/lot_files { Accessible, Circulation, LotFile, gate, post, rectangle, with_one_gate }
import ./running { expect_plan, head, run }

// Two rows of 12 on one aisle.
fn two_rows(min_group: Int?) -> LotFile {
  LotFile { ..with_one_gate(rectangle(3000, 1600), (0, 500), (0, 1100)), min_group }
}

// The sign leaves the south row's first stall alone.
fn with_sign(min_group: Int?) -> LotFile {
  LotFile { ..two_rows(min_group), obstacles: [post("sign", (251, 250), 1)] }
}

test "a gap of 2 cm ends a group, and the sign is charged for the stall that it leaves alone"
    with scenarios {
  expected = """
    Stalls      22
    Accessible  0 of them, for 0 requested
    Rows        along x at offset 500, the best of 53 patterns
    Paint       17500 cm in 26 lines

    Entrances
      gate  open

    Stalls lost to each obstacle
      sign  2

    Aisles
      row  x 0 to 3000  y 500 to 1100
    """
  expect_plan(with_sign(min_group: 2), expected)
}

test "a min_group of 1 changes nothing" with scenarios {
  planned = run(with_sign(min_group: 1))
  expect planned == run(with_sign(min_group: none))
  expect planned.stdout.starts_with("Stalls      23\n") and planned.stdout.contains("sign  1\n")
  expect planned.stdout.contains("18750 cm in 29 lines")
}

test "a group of just min_group stays, and one with a stall fewer doesn't" with scenarios {
  // The lamp leaves three stalls to its west, and the elm leaves two to its east.
  lot = LotFile {
    ..two_rows(min_group: 3),
    obstacles: [post("lamp", (775, 250), 25), post("elm", (2300, 1400), 150)],
  }

  printed = run(lot, "-f json").stdout
  expect printed.starts_with(`{"stall_count":19,`) and printed.contains(`"paint_length":15750,`)
  expect printed.contains(`[{"name":"lamp","stalls_lost":1},{"name":"elm","stalls_lost":4}]`)
  expect printed.contains(`"stalls":[{"x":[0,250],"y":[0,500],`)
  expect printed.contains(
    `{"x":[1750,2000],"y":[1100,1600],"opens":"south","accessible":false}],"paint_lines"`
  )
}

test "another pattern wins once the small groups are left out" with scenarios {
  expected = """
    Stalls      6
    Accessible  0 of them, for 0 requested
    Rows        along y at offset 0, the best of 32 patterns
    Paint       5000 cm in 8 lines

    Entrances
      gate  open

    Aisles
      row  x 0 to 600  y 0 to 1600
    """
  expect_plan(LotFile { ..two_rows(min_group: 5), boundary: rectangle(1100, 1600) }, expected)
}

test "stalls that face each other aren't a group, and make no dead end once they're left out"
    with scenarios {
  lot = LotFile {
    ..two_rows(min_group: 2),
    obstacles: [post("lamp 1", (2600, 250), 25), post("lamp 2", (2600, 1350), 25)],
    circulation: Circulation {},
  }

  expected = """
    Stalls      20
    Accessible  0 of them, for 0 requested
    Rows        along x at offset 500, the best of 53 patterns
    Paint       16000 cm in 24 lines
    Parts       1
    Dead ends   up to 1900 cm

    Entrances
      gate  open

    Stalls lost to each obstacle
      lamp 1  2
      lamp 2  2

    Aisles
      row  x 0 to 3000  y 500 to 1100
    """
  expect_plan(lot, expected)
}

test "a lone stall is left out of a plan with accessible stalls" with scenarios {
  lot = LotFile {
    ..two_rows(min_group: 2),
    obstacles: [post("lamp", (400, 250), 25)],
    accessible: Accessible { count: 2, width: 375, doorway: (3000, 1600) },
  }

  printed = run(lot, "-f json").stdout
  expect printed.starts_with(
    `{"stall_count":21,"accessible_count":2,"accessible_requested":2,"paint_length":17000,`
  )
  expect printed.contains(`"stalls_lost":2}`) and printed.contains(`"stalls":[{"x":[425,675],`)
}

test "if no group is large enough, the plan is printed bare and ends with 1" with scenarios {
  bare = run(two_rows(min_group: 13))
  expect bare.exit_code == 1 and bare.stdout.starts_with("Stalls      0\n")
  expect bare.stdout.contains("Paint       0 cm in 0 lines\n")
  expect bare.stderr
    == "parkplan: found no stall that a car can reach, in groups of at least 13 (min_group)\n"
}

test "a min_group that's out of range is refused" with scenarios {
  expect run(two_rows(min_group: each(0, 101)))
    == CommandResult { exit_code: 2, stderr: "parkplan: \"min_group\": must be 1 to 100\n" }
}

test "an accessible stall moves on if it would stand alone, as far as max_distance allows"
    with scenarios {
  // There's room for it in the doorway's corner, but the lamp leaves none for a neighbor.
  request = Accessible { count: 1, doorway: (0, 0) }
  lot = LotFile {
    ..two_rows(min_group: 2),
    obstacles: [post("lamp", (425, 250), 25)],
    accessible: request,
  }

  moved = run(lot)
  expect moved.exit_code == 0 and moved.stdout.starts_with("Stalls      21\n")
  expect moved.stdout.contains("x 450 to 810    y 0 to 500      opens north  accessible")

  short = run(LotFile { ..lot, accessible: Accessible { ..request, max_distance: 100 } })
  expect short.exit_code == 1 and short.stdout.starts_with("Stalls      22\nAccessible  0 ")
  expect short.stderr
    == "parkplan: found room for only 0 of the 1 accessible stalls, "
      + "in groups of at least 2 (min_group)\n"
}

// With `min_group`, the lot prints just what it does without, which begins with `summary`.
fn expect_unharmed(lot: LotFile, min_group: Int, summary: Str) {
  planned = run(LotFile { ..lot, min_group })
  expect planned.exit_code == 0 and planned.stdout.cut_text("\n\n").0 == summary
  expect planned == run(lot)
}

test "a min_group of 4 costs nothing if every group has 4 without it" with scenarios {
  lot = LotFile {
    ..with_one_gate([(0, 0), (3000, 0), (3400, 2800), (-100, 2800)], (600, 0), (1200, 0)),
    accessible: Accessible { count: 4, doorway: (3150, 1050), max_distance: 500 },
  }

  summary = """
    Stalls      30
    Accessible  4 of them, for 4 requested
    Rows        along x at offset 100, the best of 64 patterns
    Paint       23259 cm in 38 lines
    """
  expect_unharmed(lot, 4, summary)
}

test "a min_group of 2 costs nothing if no stall stands alone without it" with scenarios {
  lot = LotFile {
    ..with_one_gate(rectangle(3700, 2500), (0, 700), (0, 100)),
    accessible: Accessible { count: 3, doorway: (2100, 0), max_distance: 1000 },
  }

  summary = """
    Stalls      30
    Accessible  3 of them, for 3 requested
    Rows        along y at offset 950, the best of 64 patterns
    Paint       23110 cm in 35 lines
    """
  expect_unharmed(lot, 2, summary)
}

test "a tree is charged for its stall when the plan is found by crossing off" with scenarios {
  lot = LotFile {
    ..with_one_gate(rectangle(3700, 2500), (0, 700), (0, 100)),
    obstacles: [post("tree", (1800, 750), 25)],
    accessible: Accessible { count: 3, doorway: (2100, 0), max_distance: 1000 },
    min_group: 2,
  }

  expected = """
    Stalls      29
    Accessible  3 of them, for 3 requested
    Rows        along y at offset 950, the best of 64 patterns
    Paint       23470 cm in 32 lines

    Entrances
      gate  open

    Stalls lost to each obstacle
      tree  1

    Aisles
      driveway  x 0 to 1550     y 100 to 700
      row       x 950 to 1550   y 0 to 2500
      cross     x 950 to 3150   y 850 to 1450
      row       x 2550 to 3150  y 0 to 2500
    """
  expect_plan(lot, expected)
}

test "a plan that's crossed off is joined afterward, if that keeps more accessible stalls"
    with scenarios {
  lot = LotFile {
    boundary: [(0, 0), (3100, 0), (3100, 3800), (-100, 3800)],
    obstacles: [post("tree", (500, 2850), 100)],
    entrances: [gate((700, 0), (1300, 0), "south"), gate((1700, 3800), (2300, 3800), "north")],
    accessible: Accessible { count: 7, doorway: (1600, 1000), max_distance: 100 },
    step: 1600,
    circulation: Circulation { join_entrances: true, max_dead_end: 0 },
    min_group: 6,
  }

  expected = """
    Stalls      22
    Accessible  4 of them, for 7 requested
    Rows        along x at offset 0, the best of 7 patterns
    Paint       18920 cm in 24 lines
    Parts       1
    Dead ends   up to 0 cm

    Entrances
      south  open
      north  open

    Stalls lost to each obstacle
      tree  9

    Aisles
      row    x 0 to 3100     y 0 to 600
      row    x -84 to 3100   y 3200 to 3800
      cross  x 2500 to 3100  y 0 to 2200
      row    x -42 to 3100   y 1600 to 2200
      cross  x 600 to 1200   y 1600 to 3800

    Turning bays
      x -42 to 558  y 2200 to 2700  opens south
    """
  short = run(lot)
  expect short.exit_code == 1 and head(short) == expected and short.stderr.contains("min_group")
}
