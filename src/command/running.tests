// The tests in this folder run the real main on a simulated machine, and have a file for each
// subject. This is what they share.
import server/scenarios { CommandResult, run_command }
import /src/lot_files { Accessible, LotFile, gate, post, rectangle }
import /src/main

// Runs the command with the lot file on its standard input.
pub fn run(lot: LotFile, options: Str = "") -> CommandResult { run_text(lot.text(), options) }

pub fn run_text(input: Str, options: Str = "") -> CommandResult {
  var result = CommandResult {}
  scenarios.run(main.main, autostart: false, () => {
    result = run_command("- {options}", input: input)
  })

  result
}

// What a plan's text has before its list of stalls.
pub fn head(result: CommandResult) -> Text { result.stdout.cut_text("\n\nStalls\n").0 }

pub fn expect_plan(lot: LotFile, expected_head: Str) {
  planned = run(lot)
  expect head(planned) == expected_head
  expect planned.exit_code == 0
}

// Two rows of three. A lamp takes one stall, and the accessible one takes the room of another.
pub fn small_lot() -> LotFile {
  LotFile {
    boundary: rectangle(1000, 1600),
    obstacles: [post("lamp", (900, 100), 20)],
    entrances: [gate((0, 500), (0, 1100), "west")],
    accessible: Accessible { count: 1, doorway: (0, 1600) },
  }
}
