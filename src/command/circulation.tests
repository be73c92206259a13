// Joining entrances, and limiting dead ends.
import server/scenarios { CommandResult }
import /src/lot_files {
  Accessible, Circulation, LotFile, block, gate, post, rectangle, with_one_gate,
}
import ./running { expect_plan, head, run, small_lot }

test "the JSON ends with the figures, which are 0 if there are no aisles" with scenarios {
  lot = LotFile { ..small_lot(), circulation: Circulation {} }
  expect run(lot, "-f json").stdout.contains(`]}],"circulation":{"parts":1,"longest_dead_end":260`)

  blocked = LotFile { ..lot, obstacles: [post("lamp", (0, 800), 20)] }
  expect run(blocked, "-f json").stdout.contains(`[],"circulation":{"parts":0,"longest_dead_end":0`)
}

test "a negative limit on dead ends is refused" with scenarios {
  expect run(LotFile { ..small_lot(), circulation: Circulation { max_dead_end: -1 } })
    == CommandResult {
      exit_code: 2,
      stderr: "parkplan: \"circulation.max_dead_end\": must be 0 to 100000000\n",
    }
}

test "both ends of an aisle get a turning bay" with scenarios {
  lot = LotFile {
    ..with_one_gate(rectangle(4800, 1600), (2100, 0), (2700, 0)),
    circulation: Circulation { max_dead_end: 1000 },
  }

  expected = """
    Stalls      31
    Accessible  0 of them, for 0 requested
    Rows        along x at offset 500, the best of 53 patterns
    Paint       28150 cm in 41 lines
    Parts       1
    Dead ends   up to 0 cm

    Entrances
      gate  open

    Aisles
      driveway  x 2100 to 2700  y 0 to 1100
      row       x 0 to 4800     y 500 to 1100

    Turning bays
      x 0 to 600      y 0 to 500  opens north
      x 4200 to 4800  y 0 to 500  opens north
    """
  expect_plan(lot, expected)
}

// One row, with a lamp near its far end that a turning bay has to stand short of.
fn lamp_lot() -> LotFile {
  LotFile {
    ..with_one_gate(rectangle(3100, 1100), (0, 0), (0, 600)),
    obstacles: [post("lamp", (2900, 850), 50)],
    circulation: Circulation { max_dead_end: 0 },
  }
}

test "the JSON lists the turning bays" with scenarios {
  printed = run(lamp_lot(), "-f json").stdout
  expect printed.starts_with(`{"stall_count":9,`) and printed.contains(`"paint_length":8950,`)
  expect printed.ends_with(
    `"circulation":{"parts":1,"longest_dead_end":0,`
      + `"turning_bays":[{"x":[2250,2850],"y":[600,1100],"opens":"south"}]}}`
      + "\n"
  )
}

test "the drawing marks a turning bay as no parking" with scenarios {
  drawn = run(lamp_lot(), "-f svg").stdout
  expect drawn.contains("<rect x='2250' y='-1100' width='600' height='500' fill='#ffe066'/>")
  expect drawn.contains("<text x='2550' y='-850' ") and drawn.count(">NO <tspan") == 1
}

test "a turning bay stands short of the end to leave room for an accessible stall" with scenarios {
  lot = LotFile {
    ..with_one_gate(rectangle(3210, 1100), (0, 0), (0, 600)),
    accessible: Accessible { count: 1, doorway: (3210, 1100), max_distance: 100 },
    circulation: Circulation { max_dead_end: 360 },
  }

  expected = """
    Stalls      10
    Accessible  1 of them, for 1 requested
    Rows        along x at offset 0, the best of 45 patterns
    Paint       9810 cm in 14 lines
    Parts       1
    Dead ends   up to 360 cm

    Entrances
      gate  open

    Aisles
      row  x 0 to 3210  y 0 to 600

    Turning bays
      x 2250 to 2850  y 600 to 1100  opens south
    """
  expect_plan(lot, expected)
}

// Two aisles, each with its own gate. A hedge between them stops an aisle's width from the east
// side.
fn hedged_lot(circulation: Circulation) -> LotFile {
  LotFile {
    boundary: rectangle(3100, 2700),
    obstacles: [block("hedge", (0, 1100), (2500, 1600))],
    entrances: [gate((0, 0), (0, 600), "south gate"), gate((0, 1600), (0, 2200), "north gate")],
    circulation,
  }
}

test "separate parts are only reported, unless they're to be joined" with scenarios {
  lot = hedged_lot(Circulation { max_dead_end: 2400 })
  expected = """
    Stalls      26
    Accessible  0 of them, for 0 requested
    Rows        along x at offset 0, the best of 64 patterns
    Paint       20500 cm in 28 lines
    Parts       2
    Dead ends   up to 2400 cm

    Entrances
      south gate  open
      north gate  open

    Stalls lost to each obstacle
      hedge  10

    Aisles
      row  x 0 to 3100  y 0 to 600
      row  x 0 to 3100  y 1600 to 2200
    """
  expect_plan(lot, expected)
}

test "a joining aisle counts as an outlet" with scenarios {
  lot = hedged_lot(Circulation { join_entrances: true, max_dead_end: 0 })
  expected = """
    Stalls      22
    Accessible  0 of them, for 0 requested
    Rows        along x at offset 0, the best of 64 patterns
    Paint       17500 cm in 26 lines
    Parts       1
    Dead ends   up to 0 cm

    Entrances
      south gate  open
      north gate  open

    Stalls lost to each obstacle
      hedge  10

    Aisles
      row    x 0 to 3100     y 0 to 600
      row    x 0 to 3100     y 1600 to 2200
      cross  x 2500 to 3100  y 0 to 2200
    """
  expect_plan(lot, expected)
}

test "a plan whose entrances can't be joined is still printed, and ends with 1" with scenarios {
  // A notch takes the hedge's place, and leaves 1 cm too little for an aisle.
  var lot = LotFile { ..hedged_lot(Circulation { join_entrances: true }), obstacles: none }
  lot.boundary += [(0, 1600), (2501, 1600), (2501, 1100), (0, 1100)]
  expected = """
    Stalls      26
    Accessible  0 of them, for 0 requested
    Rows        along x at offset 0, the best of 66 patterns
    Paint       20501 cm in 31 lines
    Parts       2
    Dead ends   up to 2401 cm

    Entrances
      south gate  open
      north gate  open

    Aisles
      row  x 0 to 3100  y 0 to 600
      row  x 0 to 3100  y 1600 to 2200
    """
  apart = run(lot)
  expect apart.exit_code == 1 and head(apart) == expected
  expect apart.stderr
    == "parkplan: the entrances couldn't be joined, so the plan has 2 separate parts\n"

  // Any other shortfall comes first.
  lot.accessible = Accessible { count: 1, doorway: (-900, 0), max_distance: 1 }
  expect run(lot).stderr == "parkplan: found room for only 0 of the 1 accessible stalls\n"
}

test "a blocked entrance needn't be joined" with scenarios {
  // The post and the sign would each block it alone, and spoil the same stall.
  lot = LotFile {
    boundary: rectangle(3000, 1600),
    obstacles: [post("post", (1800, 10), 10), post("sign", (1800, 300), 10)],
    entrances: [gate((0, 500), (0, 1100), "west"), gate((1500, 0), (2100, 0), "south")],
    circulation: Circulation { join_entrances: true },
  }

  expected = """
    Stalls      23
    Accessible  0 of them, for 0 requested
    Rows        along x at offset 500, the best of 53 patterns
    Paint       18750 cm in 29 lines
    Parts       1
    Dead ends   up to 2400 cm

    Entrances
      west   open
      south  blocked

    Stalls lost to each obstacle
      post  0
      sign  0

    Aisles
      row  x 0 to 3000  y 500 to 1100
    """
  expect_plan(lot, expected)
}
