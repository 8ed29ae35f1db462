// These tests run the real main, and the real Python, on a simulated machine.
import server/scenarios { CommandResult, check_all_or_nothing, read_file, run_command, write_file }
import ./command/runs { entries_of, failure, refusal, remarks, xsheet }
import ./command/scenes { park, park_edits, still_life, street, stroll, two_walks }
import ./samples { all_holds, pattern, solo }

const frame_by_frame = "xsheet 1\nframes 2\nlayer park\n  hold PARK 1\n  hold PARK 1\n"

pub fn with_tool(steps: fn()) {
  scenarios.run(main, autostart: false, files: [("scene", still_life)], steps)
}

const report = """
  old writer: 5 lines, 57 bytes
  new writer: 4 lines, 43 bytes
  both read back as intended: 2 frames on 1 layer

  """

test "a sheet is printed or saved, by either writer" with scenarios {
  with_tool(() => {
    expect run_command("scene --frame-by-frame --out old") == CommandResult { stderr: report }
    expect read_file("old") == frame_by_frame
    expect run_command("old") == CommandResult { stdout: still_life, stderr: report }
  })
}

// The reader answers wrongly once, as it would if that writer had a bug.
test "nothing is output unless both versions read back" with scenarios {
  writer = each("old", "new")
  with_tool(() => {
    intended = all_holds(solo("A B"))
    Legacy.read_limited.answer_next(intended)
    if writer == "new" { Legacy.read.answer_next(intended) }
    Legacy.read.answer_next(Document { ..intended, sheet: solo("A A") })

    problem = "the {writer} writer's version doesn't read back as intended"
    expect run_command("scene") == failure(4, "{problem}: frame 2 of hero shows A, not B")
  })
}

// The reader answers that the sheet has a cycle, and then that neither version has.
test "nothing is output if the new version loses a cycle" with scenarios {
  with_tool(() => {
    bare = all_holds(solo("A B"))
    Legacy.read_limited.answer_next(Document {
      ..bare,
      patterns: [pattern(:cycle, "walk", "W1 W2")],
    })

    Legacy.read.answer_next(bare)
    Legacy.read.answer_next(bare)

    problem = "the new writer's version doesn't read back as intended"
    expect run_command("scene") == failure(4, "{problem}: it doesn't keep the cycle walk")
  })
}

test "a sheet that can't be read is reported" with scenarios {
  with_tool(() => {
    expect run_command("gone") == failure(2, "gone: no such file or folder")
    expect xsheet("xsheet 1\nframes 2\nlayer park\n")
      == failure(2, "scene.sheet:3: layer park has 0 of the sheet's 2 frames")
  })
}

test "the output can't replace the sheet, or go in a folder that isn't there" with scenarios {
  with_tool(() => {
    expect run_command("scene --out ./scene") == failure(2, "--out would overwrite scene")
    expect run_command("scene --out gone/new")
      == failure(3, "the sheet wasn't written: gone/new: no such file or folder")
  })
}

test "whatever fails, the output is the old file or the new one" with scenarios {
  with_tool(() => {
    write_file("new", "an earlier version")
    check_all_or_nothing("scene --out new")
  })
}

// The cut takes the second frame of a W1 and the first of a W2, so the walk resumes at its fourth.
pub const edited_park = """
  xsheet 1
  frames 52
  track hello H*2 E*3 L*2 O*5
  cycle hero.1 W1*2 W2*2 W3*2
  lock greeting 23 34
  layer park
    hold PARK 52
  layer hero
    hold STAND 4
    loop hero.1 13
    loop hero.1 5 from 4
    hold WAVE 16
    hold BOW1 2
    hold BOW2 4
    hold WAVE 8
  layer hero_mouth
    hold REST 22
    play hello
    hold REST 18
  layer twin_mouth
    hold REST 22
    play hello
    hold REST 18

  """

test "the example is edited, and writing it again changes nothing" with scenarios {
  with_tool(() => {
    expect xsheet(park, park_edits, "--out new").exit_code == 0
    expect read_file("new") == edited_park
    expect run_command("new").stdout == edited_park
  })
}

test "the output can't replace the edit list" with scenarios {
  with_tool(() => {
    expect xsheet(park, "cut 1", "-o scene.edits")
      == failure(2, "--out would overwrite scene.edits")
  })
}

test "a bad option is refused" with scenarios {
  with_tool(() => {
    outcome = run_command(each("", "scene --max-cells -1", "scene --cut"))
    expect outcome.exit_code == 2 and outcome.stdout == ""
  })
}

test "a second edit list or output is refused, since it would replace the first" with scenarios {
  with_tool(() => {
    write_file("monday", "cut 1 1")
    write_file("friday", "insert 1 after 2")
    expect run_command("scene -e monday --edits friday --out new")
      == failure(2, "--edits was given twice (see --help)")
    expect run_command("scene -o new --out spare")
      == failure(2, "--out was given twice (see --help)")
    expect read_file("new") is none and read_file("spare") is none
  })
}

fn walker(frames: Int, lines: [Str]) -> Text {
  "xsheet 1\nframes {frames}\ncycle walk W1*2 W2*2 W3*2 W4*2\nlayer hero\n  {lines.join("\n  ")}\n"
}

fn parade_with(frames: Int, hero: [Str], flag: [Str]) -> Text {
  "xsheet 1\nframes {frames}\ncycle walk W1*2 W2*2 W3*2 W4*2\ncycle wave F1 F2 F3\n"
    + "layer street\n  hold STREET {frames}\n"
    + "layer hero\n  {hero.join("\n  ")}\nlayer flag\n  {flag.join("\n  ")}\n"
}

fn parade() -> Text {
  parade_with(40, ["loop walk 32", "hold STAND 8"], ["loop wave 40"])
}

test "a length line drops the last frames, whether they were inserted or not" with scenarios {
  with_tool(() => {
    plain = xsheet(parade(), "length 36\n")
    expect plain.stdout == parade_with(36, ["loop walk 32", "hold STAND 4"], ["loop wave 36"])
    expect remarks(plain) == ["dropped 4 frames from the end"]

    list = "insert 6 after 40\n  show hero BOW1*2 BOW2*4\n  carry flag\nlength 35\ncut 1 8\n"
    bowing = xsheet(parade(), list)
    expect bowing.stdout == parade_with(
      35,
      ["loop walk 24", "hold STAND 8", "hold BOW1 2", "hold BOW2 1"],
      ["loop wave 35 from 3"],
    )
    expect remarks(bowing) == ["dropped 3 frames from the end"]
  })
}

test "a length line holds the last frame, after the edits that are listed below it" with scenarios {
  with_tool(() => {
    outcome = xsheet(parade(), "length 40\ncut 4 8\n  carry\n")
    expect outcome.stdout
      == parade_with(40, ["loop walk 27", "hold STAND 13"], ["loop wave 35", "hold F2 5"])
    expect remarks(outcome) == [
      "hero now ends walk at frame 27 on W2, not W4",
      "flag now ends wave at frame 35 on F2, not F1",
      "added 5 frames at the end",
    ]
  })
}

test "a length that the sheet already has changes nothing, and isn't reported" with scenarios {
  with_tool(() => {
    expect xsheet(street(), "length 35\ncut 4 8\ncarry") == xsheet(street(), "cut 4 8\ncarry")
  })
}

test "a last pose isn't reported if its frame is dropped" with scenarios {
  list = "insert 12 after 9\n  carry\n"
  with_tool(() => {
    outcome = xsheet(parade(), "{list}length 41\n")
    expect outcome.stdout == parade_with(41, ["loop walk 41"], ["loop wave 41"])
    expect remarks(outcome) == ["dropped 11 frames from the end"]
    expect remarks(xsheet(parade(), "{list}length 43")) == ["dropped 9 frames from the end"]
    expect remarks(xsheet(parade(), "{list}length 44"))
      == ["hero now ends walk at frame 44 on W2, not W4", "dropped 8 frames from the end"]
  })
}

test "a count of added frames has no commas" with scenarios {
  with_tool(() => {
    expect remarks(xsheet(still_life, "length 1002")) == ["added 1000 frames at the end"]
  })
}

test "the old writer's version has the added frames too" with scenarios {
  with_tool(() => {
    flag = "xsheet 1\nframes 2\ncycle wave F1 F2 F3\nlayer flag\n  loop wave 2\n"
    outcome = xsheet(flag, "length 3\n", "--frame-by-frame")
    expect outcome.stdout
      == "xsheet 1\nframes 3\nlayer flag\n  hold F1 1\n  hold F2 1\n  hold F2 1\n"
    expect remarks(outcome) == ["added 1 frame at the end"]
  })
}

test "added frames count as holds, so a loop takes in those that fit it" with scenarios {
  with_tool(() => {
    expect xsheet(walker(3, ["loop walk 3"]), "length 6").stdout
      == walker(6, ["loop walk 4", "hold W2 2"])
  })
}

test "a length line needs a frame to hold, and can't be repeated or have lines under it"
    with scenarios {
  nothing = "the sheet has no frame left to hold"
  with_tool(() => {
    expect xsheet(parade(), "cut 1 40\nlength 8\n") == refusal("2: {nothing}")
    expect xsheet("xsheet 1\nframes 0\nlayer hero\n", "length 8\n") == refusal("1: {nothing}")
    expect xsheet(parade(), "length 36\ncut 4 8\nlength 36\n")
      == failure(2, "scene.edits:3: line 1 already gives the length")
    expect xsheet(parade(), "cut 4 8\nlength 40\n  carry\n")
      == failure(2, "scene.edits:3: 'carry' has to follow a 'cut' or an 'insert'")
  })
}

// The cut brings the greeting to frames 16 to 25.
test "a length line can drop a locked line whole, but can't split it" with scenarios {
  split = "this would split the locked line greeting, frames 16 to 25 after the other edits"
  with_tool(() => {
    expect remarks(xsheet(street(), "cut 4 8\nlength 15"))
      == ["the locked line greeting was cut out whole", "dropped 20 frames from the end"]
    expect xsheet(street(), "cut 4 8\nlength {each(16, 24)}") == refusal("2: {split}")
    expect xsheet(street(), "cut 4 8\nlength 25").stdout.contains("lock greeting 16 25\n")
  })
}

test "a play that a length line splits becomes holds" with scenarios {
  head = "track hello H*2 E*3 L O*4\nlayer mouth\n"
  with_tool(() => {
    outcome = xsheet("xsheet 1\nframes 10\n{head}  play hello\n", "length 9")
    expect outcome.stdout
      == "xsheet 1\nframes 9\n{head}  hold H 2\n  hold E 3\n  hold L 1\n  hold O 3\n"
    expect remarks(outcome) == ["dropped 1 frame from the end"]
  })
}

test "a change of length isn't reported unless the sheet is output" with scenarios {
  with_tool(() => {
    expect xsheet(still_life, "length 1", "--out gone/new")
      == failure(3, "the sheet wasn't written: gone/new: no such file or folder")
  })
}
