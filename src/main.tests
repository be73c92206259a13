// These tests run the real main on a simulated machine.
import server/scenarios { CommandResult, run_command, start_command }

const small_lot = """
  \{
    "boundary": [[0, 0], [1000, 0], [1000, 1600], [0, 1600]],
    "obstacles": [\{"name": "lamp", "center": [900, 100], "radius": 20}],
    "entrances": [\{"name": "west", "from": [0, 500], "to": [0, 1100]}],
    "stall_width": 250, "stall_depth": 500, "aisle_width": 600,
    "accessible": \{"count": 1, "width": 360, "doorway": [0, 1600]}
  }
  """

fn with_tool(scene: fn()) {
  scenarios.run(main, autostart: false, files: [("lot.json", small_lot)], scene)
}

test "the lot comes from a file or from standard input" with scenarios {
  with_tool(() => {
    expect run_command("lot.json").exit_code == 0
    expect run_command("-", input: small_lot) == run_command("lot.json")
  })
}

test "a lot that can't be read ends with 2" with scenarios {
  with_tool(() => {
    expect run_command("x")
      == CommandResult { exit_code: 2, stderr: "parkplan: \"x\": no such file or folder\n" }
    expect run_command("-", input: small_lot.replace("1100", "900")) == CommandResult {
      exit_code: 2,
      stderr: "parkplan: \"entrances[0]\": the entrance is narrower than an aisle\n",
    }
  })
}

test "a lot that's past a limit ends with 2, and prints no plan" with scenarios {
  with_tool(() => {
    expect run_command("-", input: small_lot.replace(`width": 250`, `width": 2`)) == CommandResult {
      exit_code: 2,
      stderr: "parkplan: \"stall_width\": must be at least 50, since sizes are in centimeters\n",
    }

    vast = run_command("-", input: small_lot.replace("[1000, 1600]", "[100001, 62500]"))
    expect vast.exit_code == 2 and vast.stdout == ""
    expect vast.stderr.starts_with(`parkplan: "boundary": spans 100001 by 62500 cm`)
  })
}

test "a bad command line ends with 2, and prints no plan" with scenarios {
  with_tool(() => {
    refused = run_command("lot.json --format pdf")
    expect refused.exit_code == 2 and refused.stdout == ""
  })
}

test "the plan is printed in full" with scenarios {
  expected = """
    Stalls      6
    Accessible  1 of them, for 1 requested
    Rows        along x at offset 500, the best of 32 patterns
    Paint       5610 cm in 10 lines

    Entrances
      west  open

    Stalls lost to each obstacle
      lamp  1

    Aisles
      row  x 0 to 1000  y 500 to 1100

    Stalls
      1  x 0 to 250    y 0 to 500      opens north  standard
      2  x 250 to 500  y 0 to 500      opens north  standard
      3  x 500 to 750  y 0 to 500      opens north  standard
      4  x 0 to 360    y 1100 to 1600  opens south  accessible
      5  x 360 to 610  y 1100 to 1600  opens south  standard
      6  x 610 to 860  y 1100 to 1600  opens south  standard

    Paint lines
      (0, 0)       to (750, 0)     750 cm
      (0, 1600)    to (860, 1600)  860 cm
      (0, 0)       to (0, 500)     500 cm
      (0, 1100)    to (0, 1600)    500 cm
      (250, 0)     to (250, 500)   500 cm
      (360, 1100)  to (360, 1600)  500 cm
      (500, 0)     to (500, 500)   500 cm
      (610, 1100)  to (610, 1600)  500 cm
      (750, 0)     to (750, 500)   500 cm
      (860, 1100)  to (860, 1600)  500 cm

    """
  with_tool(() => {
    expect run_command("lot.json") == CommandResult { stdout: expected }
  })
}

const example: [u8] = embed "../examples/library.json"

const readme: [u8] = embed "../README.md"
const small_example: [u8] = embed "../examples/small.json"

fn as_code_block(text: Str) -> Text {
  text.lines().map(line => if line.is_empty() { "\n" } else { "    {line}\n" }).join("")
}

test "README.md shows the small example whole, and all that it prints" with scenarios {
  with_tool(() => {
    printed = run_command("-", input: small_example.utf8_lossy()).stdout
    expect readme.contains("\n\n{as_code_block(small_example.utf8_lossy())}\n")
    expect readme.contains("It prints this plan:\n\n{as_code_block(printed)}\nTo get")
  })
}

test "the example gives what README.md shows" with scenarios {
  scenarios.run(main, autostart: false, files: [("lot.json", example.utf8_lossy())], () => {
    printed = run_command("lot.json").stdout
    expect printed.starts_with("Stalls      120\nAccessible  4 of them, for 4 requested\n")
    expect printed.contains("old oak    11\n") and printed.contains("90115 cm in 127 lines")
  })
}

// `expected` is all that's printed before the list of stalls.
fn expect_plan(lot: Str, expected: Str) {
  with_tool(() => {
    planned = run_command("-", input: lot)
    expect planned.stdout.cut_text("\n\nStalls\n").0 == expected
    expect planned.exit_code == 0
  })
}

test "the plan is printed as JSON" with scenarios {
  with_tool(() => {
    printed = run_command("lot.json --format json").stdout
    expect printed.starts_with(
      `{"stall_count":6,"accessible_count":1,"accessible_requested":1,"paint_length":5610,`
        + `"pattern":{"rows_along":"x","offset":500,"patterns_tried":32},`
        + `"entrances":[{"name":"west","open":true,"apron":{"x":[0,0],"y":[500,1100]}}],`
        + `"obstacles":[{"name":"lamp","stalls_lost":1}],`
        + `"aisles":[{"kind":"row","x":[0,1000],"y":[500,1100]}],`
        + `"stalls":[{"x":[0,250],"y":[0,500],"opens":"north","accessible":false},`
    )
    expect printed.ends_with(`{"from":[860,1100],"to":[860,1600]}]}` + "\n")
  })
}

test "the plan is drawn with north up, and names are escaped" with scenarios {
  with_tool(() => {
    drawn = run_command("- -f svg", input: small_lot.replace("lamp", "<lamp> & post")).stdout
    expect drawn.starts_with("<svg ") and drawn.ends_with("</svg>\n")
    expect drawn.count("<line ") == 10 + 1  // The paint lines, and the entrance.
    expect drawn.contains("<rect x='0' y='-1600' width='360' height='500' fill='#2166c4'/>")
    expect drawn.contains(">&lt;lamp&gt; &amp; post: 1 lost<")
  })
}

test "a drawing leaves out what XML can't hold, and takes in a doorway outside the lot"
    with scenarios {
  with_tool(() => {
    lot = small_lot
      .replace("lamp", `a\u0000\uffff`)
      .replace(`"doorway": [0, 1600]`, `"doorway": [0, 6000]`)
    drawn = run_command("- -f svg", input: lot).stdout
    expect not drawn.contains("\u{0}") and not drawn.contains("\u{FFFF}")
    expect drawn.contains(`viewBox="-730 -6500 2460 7000"`)
  })
}

test "a plan that falls short is still printed, and ends with 1" with scenarios {
  with_tool(() => {
    short = run_command("-", input: small_lot.replace(`"count": 1`, `"count": 9`))
    expect short.exit_code == 1 and short.stdout.contains("4 of them, for 9 requested")
    expect short.stderr == "parkplan: found room for only 4 of the 9 accessible stalls\n"

    blocked = run_command("-", input: small_lot.replace("[900, 100]", "[0, 800]"))
    expect blocked.exit_code == 1 and blocked.stdout.contains("west  blocked")
    expect blocked.stderr == "parkplan: no entrance has room for a full-width driveway\n"

    deep = run_command("-", input: small_lot.replace(`depth": 500`, `depth": 1500`))
    expect deep.exit_code == 1 and deep.stderr == "parkplan: found no stall that a car can reach\n"
  })
}

test "a reader that goes away ends the tool with 141" with scenarios {
  with_tool(() => {
    process = start_command("lot.json")
    process.close_output()
    expect process.wait_for_exit(1m) == 141
  })
}

// The lot file, with these members in its `circulation`.
fn circulating(lot: Str, members: Str) -> Text {
  lot.replace(`"stall_width"`, "\"circulation\": \{{members}}, \"stall_width\"")
}

test "with neither rule in force, circulation only adds its figures" with scenarios {
  plain = example.utf8_lossy()
  lot = circulating(plain, each("", `"join_entrances": false`))
  with_tool(() => {
    figures = "Parts       2\nDead ends   up to 3780 cm\n"
    expect run_command("-", input: lot) == CommandResult {
      stdout: run_command("-", input: plain).stdout.replace("127 lines\n", "127 lines\n{figures}"),
    }
  })
}

test "the example with circulation gives what README.md shows" with scenarios {
  lot = circulating(example.utf8_lossy(), `"join_entrances": true, "max_dead_end": 1500`)
  with_tool(() => {
    planned = run_command("-", input: lot)
    expect planned.exit_code == 0 and planned.stdout.starts_with("Stalls      110\nAccessible  4 ")
    expect planned.stdout.contains(
      "86781 cm in 128 lines\nParts       1\nDead ends   up to 600 cm\n"
    )
    expect planned.stdout.contains("x 5976 to 6576  y 1100 to 1600  opens south\n\nStalls\n")
  })
}

test "the example with a min_group of 2 gives what README.md shows" with scenarios {
  lot = example.utf8_lossy().replace(`"stall_width"`, `"min_group": 2, "stall_width"`)
  with_tool(() => {
    planned = run_command("-", input: lot)
    expect planned.exit_code == 0 and planned.stdout.starts_with("Stalls      118\nAccessible  4 ")
    expect planned.stdout.contains("the best of 66 patterns\nPaint       87165 cm in 123 lines\n")
  })
}

// A lot file with one gate, whose posts are `from` and `to`. `more` holds any further members.
fn lot_file(boundary: Str, from: Str, to: Str, more: [Str] = []) -> Text {
  """
    \{
      "boundary": {boundary},
      "entrances": [\{"name": "gate", "from": {from}, "to": {to}}],{more.map(each => " {each},").join("")}
      "stall_width": 250, "stall_depth": 500, "aisle_width": 600
    }
    """
}

test "the drawing of a long north-south lot is wide enough for its caption" with scenarios {
  lot = lot_file("[[0, 0], [1600, 0], [1600, 10000], [0, 10000]]", "[500, 0]", "[1100, 0]")
  with_tool(() => {
    drawn = run_command("- -f svg", input: lot).stdout

    // That's 43 characters of size 167, so they take 2,154.3 on each side of x = 800.
    expect drawn.contains(`font-size="167"`)
    expect drawn.contains(
      "<text x='800' y='-10334' dy='-0.5em'>80 stalls, 0 accessible, 61,000 cm of paint</text>"
    )
    expect drawn.contains(`viewBox="-1355 -10835 4310 11670"`)
  })
}
