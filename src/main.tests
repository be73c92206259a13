// The command line, reading the lot, and exit codes. command/ has the command's other tests.
import server/scenarios { CommandResult, run_command, start_command }
import ./command/running { run, small_lot }
import ./lot_files { Accessible, LotFile, gate, post, with_one_gate }

fn with_lot_json(scene: fn()) {
  scenarios.run(main, autostart: false, files: [("lot.json", small_lot().text())], scene)
}

test "the lot comes from a file or from standard input" with scenarios {
  with_lot_json(() => {
    expect run_command("lot.json").exit_code == 0
    expect run_command("-", input: small_lot().text()) == run_command("lot.json")
  })
}

test "a bad command line ends with 2, and prints no plan" with scenarios {
  with_lot_json(() => {
    refused = run_command("lot.json --format pdf")
    expect refused.exit_code == 2 and refused.stdout == ""
  })
}

test "a lot that can't be read ends with 2" with scenarios {
  with_lot_json(() => {
    expect run_command("x")
      == CommandResult { exit_code: 2, stderr: "parkplan: \"x\": no such file or folder\n" }
  })

  expect run(LotFile { ..small_lot(), entrances: [gate((0, 500), (0, 900))] }) == CommandResult {
    exit_code: 2,
    stderr: "parkplan: \"entrances[0]\": the entrance is narrower than an aisle\n",
  }
}

test "a boundary that crosses itself ends with 2, and prints no plan" with scenarios {
  lot = with_one_gate([(0, 0), (3000, 1600), (3000, 0), (0, 1600)], (0, 500), (0, 1100))
  expect run(lot)
    == CommandResult { exit_code: 2, stderr: "parkplan: \"boundary\": crosses or touches itself\n" }
}

test "a lot that's past a limit ends with 2, and prints no plan" with scenarios {
  expect run(LotFile { ..small_lot(), stall_width: 2 }) == CommandResult {
    exit_code: 2,
    stderr: "parkplan: \"stall_width\": must be at least 50, since sizes are in centimeters\n",
  }

  vast = run(LotFile { ..small_lot(), boundary: [(0, 0), (1000, 0), (100_001, 62_500), (0, 1600)] })
  expect vast.exit_code == 2 and vast.stdout == ""
  expect vast.stderr.starts_with(`parkplan: "boundary": spans 100001 by 62500 cm`)
}

test "a plan that falls short is still printed, and ends with 1" with scenarios {
  short = run(LotFile { ..small_lot(), accessible: Accessible { count: 9, doorway: (0, 1600) } })
  expect short.exit_code == 1 and short.stdout.contains("4 of them, for 9 requested")
  expect short.stderr == "parkplan: found room for only 4 of the 9 accessible stalls\n"

  blocked = run(LotFile { ..small_lot(), obstacles: [post("lamp", (0, 800), 20)] })
  expect blocked.exit_code == 1 and blocked.stdout.contains("west  blocked")
  expect blocked.stderr == "parkplan: no entrance has room for a full-width driveway\n"

  deep = run(LotFile { ..small_lot(), stall_depth: 1500 })
  expect deep.exit_code == 1 and deep.stderr == "parkplan: found no stall that a car can reach\n"
}

test "a reader that goes away ends the tool with 141" with scenarios {
  with_lot_json(() => {
    process = start_command("lot.json")
    process.close_output()
    expect process.wait_for_exit(1m) == 141
  })
}
