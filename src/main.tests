// These tests run the real main on a simulated machine.
import server/scenarios { CommandResult, run_command }

const small_lot = """
  \{
    "boundary": [[0, 0], [1000, 0], [1000, 1600], [0, 1600]],
    "obstacles": [\{"name": "lamp", "center": [900, 100], "radius": 20}],
    "entrances": [\{"name": "west", "from": [0, 500], "to": [0, 1100]}],
    "stall_width": 250, "stall_depth": 500, "aisle_width": 600,
    "accessible": \{"count": 1, "width": 360, "doorway": [0, 1600]}
  }
  """

fn with_tool(scene: fn()) {
  scenarios.run(main, autostart: false, files: [("lot.json", small_lot)], scene)
}

test "the lot comes from a file or from standard input" with scenarios {
  with_tool(() => {
    expect run_command("lot.json").exit_code == 0
    expect run_command("-", input: small_lot) == run_command("lot.json")
  })
}

test "a lot that can't be read ends with 2" with scenarios {
  with_tool(() => {
    expect run_command("x")
      == CommandResult { exit_code: 2, stderr: "parkplan: \"x\": no such file or folder\n" }
    expect run_command("-", input: small_lot.replace("1100", "900")) == CommandResult {
      exit_code: 2,
      stderr: "parkplan: \"entrances[0]\": the entrance is narrower than an aisle\n",
    }
  })
}
