// The `length` line, which brings a sheet to an exact running time.
import server/scenarios
import ../main { with_tool }
import ./runs { failure, refusal, remarks, xsheet }
import ./scenes { hello, sheet, still_life, street, two_greetings, walk, wave }

fn parade() -> Text {
  sheet(40, [
    "{walk}; {wave}; layer street; hold STREET 40",
    "layer hero; loop walk 32; hold STAND 8",
    "layer flag; loop wave 40",
  ])
}

test "a length line drops the last frames, whether they were inserted or not" with scenarios {
  with_tool(() => {
    plain = xsheet(parade(), "length 36\n")
    expect plain.stdout == sheet(36, [
      "{walk}; {wave}; layer street; hold STREET 36",
      "layer hero; loop walk 32; hold STAND 4",
      "layer flag; loop wave 36",
    ])
    expect remarks(plain) == ["dropped 4 frames from the end"]

    list = "insert 6 after 40\n  show hero BOW1*2 BOW2*4\n  carry flag\nlength 35\ncut 1 8\n"
    bowing = xsheet(parade(), list)
    expect bowing.stdout == sheet(35, [
      "{walk}; {wave}; layer street; hold STREET 35",
      "layer hero; loop walk 24; hold STAND 8; hold BOW1 2; hold BOW2 1",
      "layer flag; loop wave 35 from 3",
    ])
    expect remarks(bowing) == ["dropped 3 frames from the end"]
  })
}

test "a length line holds the last frame, after the edits that are listed below it" with scenarios {
  with_tool(() => {
    outcome = xsheet(parade(), "length 40\ncut 4 8\n  carry\n")
    expect outcome.stdout == sheet(40, [
      "{walk}; {wave}; layer street; hold STREET 40",
      "layer hero; loop walk 27; hold STAND 13",
      "layer flag; loop wave 35; hold F2 5",
    ])
    expect remarks(outcome) == [
      "hero now ends walk at frame 27 on W2, not W4",
      "flag now ends wave at frame 35 on F2, not F1",
      "added 5 frames at the end",
    ]
  })
}

test "a length that the sheet already has changes nothing, and isn't reported" with scenarios {
  with_tool(() => {
    expect xsheet(street(), "length 35\ncut 4 8\ncarry") == xsheet(street(), "cut 4 8\ncarry")
  })
}

test "a last pose isn't reported if its frame is dropped" with scenarios {
  list = "insert 12 after 9\n  carry\n"
  with_tool(() => {
    outcome = xsheet(parade(), "{list}length 41\n")
    expect outcome.stdout == sheet(41, [
      "{walk}; {wave}; layer street; hold STREET 41",
      "layer hero; loop walk 41",
      "layer flag; loop wave 41",
    ])
    expect remarks(outcome) == ["dropped 11 frames from the end"]
    expect remarks(xsheet(parade(), "{list}length 43")) == ["dropped 9 frames from the end"]
    expect remarks(xsheet(parade(), "{list}length 44"))
      == ["hero now ends walk at frame 44 on W2, not W4", "dropped 8 frames from the end"]
  })
}

test "a count of added frames has no commas" with scenarios {
  with_tool(() => {
    expect remarks(xsheet(still_life, "length 1002")) == ["added 1000 frames at the end"]
  })
}

test "the old writer's version has the added frames too" with scenarios {
  with_tool(() => {
    flag = sheet(2, [wave, "layer flag; loop wave 2"])
    outcome = xsheet(flag, "length 3\n", "--frame-by-frame")
    expect outcome.stdout == sheet(3, ["layer flag; hold F1 1; hold F2 1; hold F2 1"])
    expect remarks(outcome) == ["added 1 frame at the end"]
  })
}

test "added frames count as holds, so a loop takes in those that fit it" with scenarios {
  with_tool(() => {
    expect xsheet(sheet(3, [walk, "layer hero; loop walk 3"]), "length 6").stdout
      == sheet(6, [walk, "layer hero; loop walk 4; hold W2 2"])
  })
}

test "a length line needs a frame to hold, and can't be repeated or have lines under it"
    with scenarios {
  nothing = "the sheet has no frame left to hold"
  with_tool(() => {
    expect xsheet(parade(), "cut 1 40\nlength 8\n") == refusal("2: {nothing}")
    expect xsheet(sheet(0, ["layer hero"]), "length 8\n") == refusal("1: {nothing}")
    expect xsheet(parade(), "length 36\ncut 4 8\nlength 36\n")
      == failure(2, "scene.edits:3: line 1 already gives the length")
    expect xsheet(parade(), "cut 4 8\nlength 40\n  carry\n")
      == failure(2, "scene.edits:3: 'carry' has to follow a 'cut' or an 'insert'")
  })
}

// The cut brings the greeting to frames 16 to 25.
test "a length line can drop a locked line whole, but can't split it" with scenarios {
  split = "this would split the locked line greeting, frames 16 to 25 after the other edits"
  with_tool(() => {
    expect remarks(xsheet(street(), "cut 4 8\nlength 15"))
      == ["the locked line greeting was cut out whole", "dropped 20 frames from the end"]
    expect xsheet(street(), "cut 4 8\nlength {each(16, 24)}") == refusal("2: {split}")
    expect xsheet(street(), "cut 4 8\nlength 25").stdout.contains("lock greeting 16 25\n")
  })
}

test "a length line can't split a locked line that an insertion has pushed past it" with scenarios {
  split = "this would split the locked line second, frames 20 to 23 after the other edits"
  with_tool(() => {
    expect xsheet(two_greetings(), "length 21\ninsert 3 after 10\n") == refusal("1: {split}")
  })
}

test "a play that a length line splits becomes holds" with scenarios {
  with_tool(() => {
    outcome = xsheet(sheet(10, [hello, "layer mouth; play hello"]), "length 9")
    expect outcome.stdout
      == sheet(9, [hello, "layer mouth; hold H 2; hold E 3; hold L 1; hold O 3"])
    expect remarks(outcome) == ["dropped 1 frame from the end"]
  })
}

test "a change of length isn't reported unless the sheet is output" with scenarios {
  with_tool(() => {
    expect xsheet(still_life, "length 1", "--out gone/new")
      == failure(3, "the sheet wasn't written: gone/new: no such file or folder")
  })
}
