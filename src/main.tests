// These tests run the real main, and the real Python, on a simulated machine. This file has those
// of its options, its files and its check of both writers. command/ has a file for each other rule.
import server/scenarios { CommandResult, check_all_or_nothing, read_file, run_command, write_file }
import ./command/runs { failure, xsheet }
import ./command/scenes { edited_park, park, park_edits, sheet, still_life }
import ./samples { all_holds, pattern, solo }

const frame_by_frame = "xsheet 1\nframes 2\nlayer park\n  hold PARK 1\n  hold PARK 1\n"

pub fn with_tool(steps: fn()) {
  scenarios.run(main, autostart: false, files: [("scene", still_life)], steps)
}

const report = """
  old writer: 5 lines, 57 bytes
  new writer: 4 lines, 43 bytes
  both read back as intended: 2 frames on 1 layer

  """

test "a sheet is printed or saved, by either writer" with scenarios {
  with_tool(() => {
    expect run_command("scene --frame-by-frame --out old") == CommandResult { stderr: report }
    expect read_file("old") == frame_by_frame
    expect run_command("old") == CommandResult { stdout: still_life, stderr: report }
  })
}

// The reader answers wrongly once, as it would if that writer had a bug.
test "nothing is output unless both versions read back" with scenarios {
  writer = each("old", "new")
  with_tool(() => {
    intended = all_holds(solo("A B"))
    Legacy.read_limited.answer_next(intended)
    if writer == "new" { Legacy.read.answer_next(intended) }
    Legacy.read.answer_next(Document { ..intended, sheet: solo("A A") })

    problem = "the {writer} writer's version doesn't read back as intended"
    expect run_command("scene") == failure(4, "{problem}: frame 2 of hero shows A, not B")
  })
}

// The reader answers that the sheet has a cycle, and then that neither version has.
test "nothing is output if the new version loses a cycle" with scenarios {
  with_tool(() => {
    bare = all_holds(solo("A B"))
    Legacy.read_limited.answer_next(Document {
      ..bare,
      patterns: [pattern(:cycle, "walk", "W1 W2")],
    })

    Legacy.read.answer_next(bare)
    Legacy.read.answer_next(bare)

    problem = "the new writer's version doesn't read back as intended"
    expect run_command("scene") == failure(4, "{problem}: it doesn't keep the cycle walk")
  })
}

test "a sheet that can't be read is reported" with scenarios {
  with_tool(() => {
    expect run_command("gone") == failure(2, "gone: no such file or folder")
    expect xsheet("xsheet 1\nframes 2\nlayer park\n")
      == failure(2, "scene.sheet:3: layer park has 0 of the sheet's 2 frames")
    expect xsheet(sheet(8, ["layer hero; hold STAND 7", "layer sky; hold DAY 8"]))
      == failure(2, "scene.sheet:3: layer hero has 7 of the sheet's 8 frames")
  })
}

test "the output can't replace the sheet, or go in a folder that isn't there" with scenarios {
  with_tool(() => {
    expect run_command("scene --out ./scene") == failure(2, "--out would overwrite scene")
    expect run_command("scene --out gone/new")
      == failure(3, "the sheet wasn't written: gone/new: no such file or folder")
  })
}

test "the output can't replace the edit list" with scenarios {
  with_tool(() => {
    expect xsheet(park, "cut 1", "-o scene.edits")
      == failure(2, "--out would overwrite scene.edits")
  })
}

test "whatever fails, the output is the old file or the new one" with scenarios {
  with_tool(() => {
    write_file("new", "an earlier version")
    check_all_or_nothing("scene --out new")
  })
}

test "the example is edited, and writing it again changes nothing" with scenarios {
  with_tool(() => {
    expect xsheet(park, park_edits, "--out new").exit_code == 0
    expect read_file("new") == edited_park
    expect run_command("new").stdout == edited_park
  })
}

test "a bad option is refused" with scenarios {
  with_tool(() => {
    outcome = run_command(each("", "scene --max-cells -1", "scene --cut"))
    expect outcome.exit_code == 2 and outcome.stdout == ""
  })
}

test "a second edit list or output is refused, since it would replace the first" with scenarios {
  with_tool(() => {
    write_file("monday", "cut 1 1")
    write_file("friday", "insert 1 after 2")
    expect run_command("scene -e monday --edits friday --out new")
      == failure(2, "--edits was given twice (see --help)")
    expect run_command("scene -o new --out spare")
      == failure(2, "--out was given twice (see --help)")
    expect read_file("new") is none and read_file("spare") is none
  })
}
