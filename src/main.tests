// These tests run the real main, and the real Python, on a simulated machine.
import server/scenarios { CommandResult, check_all_or_nothing, read_file, run_command, write_file }

const scene = "xsheet 1\nframes 2\nlayer park\n  hold PARK 2\n"
const frame_by_frame = "xsheet 1\nframes 2\nlayer park\n  hold PARK 1\n  hold PARK 1\n"

fn with_tool(steps: fn()) {
  scenarios.run(main, autostart: false, files: [("scene", scene)], steps)
}

fn failure(exit_code: Int, message: Str) -> CommandResult {
  CommandResult { exit_code, stderr: "xsheet: {message}\n" }
}

test "a sheet is printed or saved" with scenarios {
  with_tool(() => {
    expect run_command("scene") == CommandResult { stdout: frame_by_frame }
    expect run_command("scene --out new") == CommandResult {}
    expect read_file("new") == frame_by_frame
  })
}

test "a sheet that can't be read is reported" with scenarios {
  with_tool(() => {
    expect run_command("gone") == failure(2, "gone: no such file or folder")
    write_file("short", "xsheet 1\nframes 2\nlayer park\n")
    expect run_command("short") == failure(2, "short:3: layer park has 0 of the sheet's 2 frames")
  })
}

test "the output can't replace the sheet, or go in a folder that isn't there" with scenarios {
  with_tool(() => {
    expect run_command("scene --out ./scene") == failure(2, "--out would overwrite scene")
    expect run_command("scene --out gone/new")
      == failure(3, "the sheet wasn't written: gone/new: no such file or folder")
  })
}

test "whatever fails, the output is the old file or the new one" with scenarios {
  with_tool(() => {
    write_file("new", "an earlier version")
    check_all_or_nothing("scene --out new")
  })
}
