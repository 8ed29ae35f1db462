// These tests run the real main, and the real Python, on a simulated machine.
import server/scenarios { CommandResult, check_all_or_nothing, read_file, run_command, write_file }
import ./samples { solo }

const scene = "xsheet 1\nframes 2\nlayer park\n  hold PARK 2\n"
const frame_by_frame = "xsheet 1\nframes 2\nlayer park\n  hold PARK 1\n  hold PARK 1\n"

fn with_tool(steps: fn()) {
  scenarios.run(main, autostart: false, files: [("scene", scene)], steps)
}

fn failure(exit_code: Int, message: Str) -> CommandResult {
  CommandResult { exit_code, stderr: "xsheet: {message}\n" }
}

const report = """
  old writer: 5 lines, 57 bytes
  new writer: 4 lines, 43 bytes
  both read back as intended: 2 frames on 1 layer

  """

test "a sheet is printed or saved, by either writer" with scenarios {
  with_tool(() => {
    expect run_command("scene --frame-by-frame --out old") == CommandResult { stderr: report }
    expect read_file("old") == frame_by_frame
    expect run_command("old") == CommandResult { stdout: scene, stderr: report }
  })
}

// The reader answers wrongly once, as it would if that writer had a bug.
test "nothing is output unless both versions read back" with scenarios {
  writer = each("old", "new")
  with_tool(() => {
    intended = Document { sheet: solo("A B"), patterns: [] }
    Legacy.read.answer_next(intended)
    if writer == "new" { Legacy.read.answer_next(intended) }
    Legacy.read.answer_next(Document { ..intended, sheet: solo("A A") })

    problem = "the {writer} writer's version doesn't read back as intended"
    expect run_command("scene") == failure(4, "{problem}: frame 2 of hero shows A, not B")
  })
}

test "a sheet that can't be read is reported" with scenarios {
  with_tool(() => {
    expect run_command("gone") == failure(2, "gone: no such file or folder")
    write_file("short", "xsheet 1\nframes 2\nlayer park\n")
    expect run_command("short") == failure(2, "short:3: layer park has 0 of the sheet's 2 frames")
  })
}

test "the output can't replace the sheet, or go in a folder that isn't there" with scenarios {
  with_tool(() => {
    expect run_command("scene --out ./scene") == failure(2, "--out would overwrite scene")
    expect run_command("scene --out gone/new")
      == failure(3, "the sheet wasn't written: gone/new: no such file or folder")
  })
}

test "whatever fails, the output is the old file or the new one" with scenarios {
  with_tool(() => {
    write_file("new", "an earlier version")
    check_all_or_nothing("scene --out new")
  })
}
