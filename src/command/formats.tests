// The plan as text, as JSON and as a drawing.
import server/scenarios { CommandResult }
import /src/lot_files { Accessible, Circulation, LotFile, post, rectangle, with_one_gate }
import ./running { run, small_lot }

test "the plan is printed in full" with scenarios {
  expected = """
    Stalls      6
    Accessible  1 of them, for 1 requested
    Rows        along x at offset 500, the best of 32 patterns
    Paint       5610 cm in 10 lines

    Entrances
      west  open

    Stalls lost to each obstacle
      lamp  1

    Aisles
      row  x 0 to 1000  y 500 to 1100

    Stalls
      1  x 0 to 250    y 0 to 500      opens north  standard
      2  x 250 to 500  y 0 to 500      opens north  standard
      3  x 500 to 750  y 0 to 500      opens north  standard
      4  x 0 to 360    y 1100 to 1600  opens south  accessible
      5  x 360 to 610  y 1100 to 1600  opens south  standard
      6  x 610 to 860  y 1100 to 1600  opens south  standard

    Paint lines
      (0, 0)       to (750, 0)     750 cm
      (0, 1600)    to (860, 1600)  860 cm
      (0, 0)       to (0, 500)     500 cm
      (0, 1100)    to (0, 1600)    500 cm
      (250, 0)     to (250, 500)   500 cm
      (360, 1100)  to (360, 1600)  500 cm
      (500, 0)     to (500, 500)   500 cm
      (610, 1100)  to (610, 1600)  500 cm
      (750, 0)     to (750, 500)   500 cm
      (860, 1100)  to (860, 1600)  500 cm

    """
  expect run(small_lot()) == CommandResult { stdout: expected }
}

test "the plan is printed as JSON" with scenarios {
  printed = run(small_lot(), "--format json").stdout
  expect printed.starts_with(
    `{"stall_count":6,"accessible_count":1,"accessible_requested":1,"paint_length":5610,`
      + `"pattern":{"rows_along":"x","offset":500,"patterns_tried":32},`
      + `"entrances":[{"name":"west","open":true,"apron":{"x":[0,0],"y":[500,1100]}}],`
      + `"obstacles":[{"name":"lamp","stalls_lost":1}],`
      + `"aisles":[{"kind":"row","x":[0,1000],"y":[500,1100]}],`
      + `"stalls":[{"x":[0,250],"y":[0,500],"opens":"north","accessible":false},`
  )
  expect printed.ends_with(`{"from":[860,1100],"to":[860,1600]}]}` + "\n")
}

test "the plan is drawn with north up, and names are escaped" with scenarios {
  lot = LotFile { ..small_lot(), obstacles: [post("<lamp> & post", (900, 100), 20)] }
  drawn = run(lot, "-f svg").stdout
  expect drawn.starts_with("<svg ") and drawn.ends_with("</svg>\n")
  expect drawn.count("<line ") == 10 + 1  // The paint lines, and the entrance.
  expect drawn.contains("<rect x='0' y='-1600' width='360' height='500' fill='#2166c4'/>")
  expect drawn.contains(">&lt;lamp&gt; &amp; post: 1 lost<")
}

test "a drawing leaves out what XML can't hold, and takes in a doorway outside the lot"
    with scenarios {
  lot = LotFile {
    ..small_lot(),
    obstacles: [post("a\u{0}\u{FFFF}", (900, 100), 20)],
    accessible: Accessible { count: 1, doorway: (0, 6000) },
  }

  drawn = run(lot, "-f svg").stdout
  expect not drawn.contains("\u{0}") and not drawn.contains("\u{FFFF}")
  expect drawn.contains(`viewBox="-730 -6500 2460 7000"`)
}

test "the drawing of a long north-south lot is wide enough for its caption" with scenarios {
  lot = with_one_gate(rectangle(1600, 10_000), (500, 0), (1100, 0))
  drawn = run(lot, "-f svg").stdout

  // That's 43 characters of size 167, so they take 2,154.3 on each side of x = 800.
  expect drawn.contains(`font-size="167"`)
  expect drawn.contains(
    "<text x='800' y='-10334' dy='-0.5em'>80 stalls, 0 accessible, 61,000 cm of paint</text>"
  )
  expect drawn.contains(`viewBox="-1355 -10835 4310 11670"`)
}

test "the drawing of rows along y has its turning bay, accessible stall and labels" with scenarios {
  lot = LotFile {
    ..with_one_gate(rectangle(1100, 6000), (0, 0), (600, 0)),
    obstacles: [post("lamp <A> & sign", (850, 2100), 20)],
    accessible: Accessible { count: 1, doorway: (1100, 0) },
    circulation: Circulation { max_dead_end: 0 },
  }

  drawn = run(lot, "-f svg")
  expect drawn.exit_code == 0 and drawn.stdout.count("<line ") == 28 + 1
  for piece in [
    `viewBox="-740 -6500 2580 7000"`,
    "<rect x='600' y='-360' width='500' height='360' fill='#2166c4'/>",
    "<rect x='600' y='-6000' width='500' height='600' fill='#ffe066'/>",
    "<path d='M600,-5400 L1100,-6000 M600,-6000 L1100,-5400' stroke='#f08c00' stroke-width='20'/>",
    "<line x1='0' y1='0' x2='600' y2='0' stroke='#f5b800' stroke-width='40'/>",
    "<circle cx='1100' cy='0' r='60' fill='#7ab8ff'/>",
    "<text x='300' y='0' dy='-0.5em'>gate</text>",
    "<text x='850' y='-2120' dy='-0.5em'>lamp &lt;A&gt; &amp; sign: 1 lost</text>",
    "<text x='1100' y='0' dy='-0.5em'>doorway</text>",
    "<text x='550' y='-6200' dy='-0.5em'>20 stalls, 1 accessible, 18,310 cm of paint</text>",
  ] {
    expect drawn.stdout.contains(piece)
  }
}
