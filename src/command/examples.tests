// The lot files in examples/, and what README.md says of them.
import json
import server/scenarios { CommandResult }
import /src/lot_files { Circulation, LotFile }
import ./running { run, run_text }

const readme: [u8] = embed "../../README.md"
const small_file: [u8] = embed "../../examples/small.json"
const library_file: [u8] = embed "../../examples/library.json"

fn library() -> LotFile { json.decode_strict<LotFile>(library_file) }

fn as_code_block(text: Str) -> Text {
  text.lines().map(line => if line.is_empty() { "\n" } else { "    {line}\n" }).join("")
}

test "README.md shows the small example whole, and all that it prints" with scenarios {
  printed = run_text(small_file.utf8_lossy()).stdout
  expect readme.contains("\n\n{as_code_block(small_file.utf8_lossy())}\n")
  expect readme.contains("It prints this plan:\n\n{as_code_block(printed)}\nTo get")
}

test "the example gives what README.md shows" with scenarios {
  printed = run_text(library_file.utf8_lossy()).stdout
  expect printed.starts_with("Stalls      120\nAccessible  4 of them, for 4 requested\n")
  expect printed.contains("old oak    11\n") and printed.contains("90115 cm in 127 lines")
}

test "with neither rule in force, circulation only adds its figures" with scenarios {
  lot = LotFile { ..library(), circulation: Circulation { join_entrances: each(none, false) } }
  figures = "Parts       2\nDead ends   up to 3780 cm\n"
  expect run(lot) == CommandResult {
    stdout: run(library()).stdout.replace("127 lines\n", "127 lines\n{figures}"),
  }
}

test "the example with circulation gives what README.md shows" with scenarios {
  circulation = Circulation { join_entrances: true, max_dead_end: 1500 }
  planned = run(LotFile { ..library(), circulation })
  expect planned.exit_code == 0 and planned.stdout.starts_with("Stalls      110\nAccessible  4 ")
  expect planned.stdout.contains("86781 cm in 128 lines\nParts       1\nDead ends   up to 600 cm\n")
  expect planned.stdout.contains("x 5976 to 6576  y 1100 to 1600  opens south\n\nStalls\n")
}

test "the example with a min_group of 2 gives what README.md shows" with scenarios {
  planned = run(LotFile { ..library(), min_group: 2 })
  expect planned.exit_code == 0 and planned.stdout.starts_with("Stalls      118\nAccessible  4 ")
  expect planned.stdout.contains("the best of 66 patterns\nPaint       87165 cm in 123 lines\n")
}
