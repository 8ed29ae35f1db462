// How the tests of the whole command run it, and read what it gave.
import server/scenarios { CommandResult, run_command, write_file }

// Runs the command on this sheet and any edit list, which it saves as scene.sheet and scene.edits.
pub fn xsheet(sheet: Str, list: Str? = none, options: Str = "") -> CommandResult {
  write_file("scene.sheet", sheet)
  edits = list else return run_command("scene.sheet {options}")
  write_file("scene.edits", edits)
  run_command("scene.sheet --edits scene.edits {options}")
}

pub fn failure(exit_code: Int, message: Str) -> CommandResult {
  CommandResult { exit_code, stderr: "xsheet: {message}\n" }
}

// Takes what follows the edit list's name in the message, as in "2: this overlaps…".
pub fn refusal(problem: Str) -> CommandResult { failure(1, "scene.edits:{problem}") }

// Returns what standard error has after the comparison of the two writers.
pub fn remarks(outcome: CommandResult) -> List<Text> {
  outcome.stderr.lines()[3..].map(line => "{line}")
}

// Returns the layer's holds, loops and plays.
pub fn entries_of(layer: Str, sheet: Str) -> List<Text> {
  rest = sheet.cut_text("layer {layer}\n").1 else panic("the layer is missing")
  rest.cut_text("layer ").0.lines().map(line => "{line.trim()}")
}
