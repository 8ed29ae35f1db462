// Carrying a run through an edit. src/carrying.tests compares it with a slow model.
import server/scenarios
import ../main { with_tool }
import ./runs { entries_of, failure, refusal, remarks, xsheet }
import ./scenes { haha, hello, look_alikes, sheet, street, stroll, two_walks, walk, wave }

test "a carried walk goes on through an insertion, and through the locked line after it"
    with scenarios {
  with_tool(() => {
    outcome = xsheet(street(), "insert 12 after 9\n  carry hero\n")
    expect outcome.stdout == sheet(52, [
      "{walk}; {wave}; {hello}; lock greeting 33 42",
      "layer street; hold STREET 52",
      "layer hero; loop walk 44; hold STAND 8",
      "layer flag; loop wave 9; hold F3 11; loop wave 32 from 3",
      "layer mouth; hold REST 32; play hello; hold REST 10",
    ])
    expect remarks(outcome) == ["hero now ends walk at frame 44 on W2, not W4"]
  })
}

// Returns what the flag shows in each frame, by the old writer, if it's A to F and then G.
fn flag_after(list: Str) -> Text {
  flag = sheet(7, ["cycle wave A B C D E F", "layer flag; loop wave 6; hold G 1"])
  lines = entries_of("flag", xsheet(flag, list, "--frame-by-frame").stdout)
  lines.map(line => line.trim_prefix("hold ").trim_suffix(" 1")).join("")
}

test "a layer that holds still in a carried run has its last drawing so far, or its next"
    with scenarios {
  with_tool(() => {
    expect flag_after("insert 2 after 2\ncarry flag\ninsert 2 after 2") == "ABCDDDEFABG"
    expect flag_after("insert 2 after 2\ninsert 2 after 2\ncarry flag") == "ABBBCDEFABG"
    expect flag_after("insert 2 before 2\ncarry flag\ninsert 2 before 2") == "ABCDDDEFABG"
    expect flag_after("insert 1 before 3\ninsert 2 after 2\ncarry flag") == "ABCDEEFABG"
    expect flag_after("insert 2 after 6\ncarry flag\ninsert 1 before 7") == "ABCDEFABGG"
  })
}

test "cuts that touch carry a walk into a second run, whichever of them says so" with scenarios {
  list = each(
    "cut 19 24\n  carry hero\ncut 12 18\n",
    "cut 19 24\ncut 12 18\n  carry hero\n",
    "cut 19 24\n  carry hero\ncut 13 18\ncut 12 12\n  carry hero\n",
  )

  with_tool(() => {
    outcome = xsheet(two_walks(), list)
    expect outcome.stdout
      == sheet(27, [walk, "layer hero; loop walk 27", "layer sky; hold DAY 11; hold DUSK 16"])
    expect remarks(outcome) == ["hero now ends walk at frame 27 on W2, not W4"]
  })
}

// The first two loops are in step, and the third isn't.
test "later edits find a run where carrying has brought it, and the next run is left alone"
    with scenarios {
  before = sheet(48, [walk, "layer hero; loop walk 12; loop walk 20 from 5; loop walk 16 from 5"])
  with_tool(() => {
    outcome = xsheet(before, "insert 4 after 26\ncut 17 18\ncut 3 5\n  carry hero\n")
    expect outcome.stdout == sheet(47, [
      walk,
      "layer hero; loop walk 13; loop walk 9 from 8; hold W4 2; loop walk 7 from 7",
      "loop walk 16 from 5",
    ])
    expect remarks(outcome) == ["hero now ends walk at frame 31 on W3, not W4"]
  })
}

test "a layer can't be carried through an insertion at a hold or a play, or be named twice"
    with scenarios {
  with_tool(() => {
    for (place, layer) in [("before 33", "hero"), ("after 30", "mouth")] {
      expect xsheet(street(), "insert 1 {place}\ncarry flag\ncarry {layer}")
        == refusal("3: {layer} can't be carried, since that frame isn't in a loop")
    }

    expect xsheet(street(), "insert 1 after 1\ncarry hero cat")
      == refusal("2: the sheet has no layer named cat")
    expect xsheet(street(), "insert 4 after 9\n  show hero HOP\n  carry hero\n")
      == failure(2, "scene.edits:3: this insertion already has drawings for hero")
  })
}

test "a layer is only carried through a cut that has loops of one cycle on both sides"
    with scenarios {
  problem = "2: hero can't be carried, since the cut isn't between loops of one cycle"
  two_cycles = sheet(8, [
    look_alikes,
    "layer hero; loop hero_walk 4; loop dog_trot 4 from 5",
    "layer dog; hold SIT 8",
  ])

  with_tool(() => {
    expect xsheet(street(), "cut 31 34\n  carry flag hero\n") == refusal(problem)
    expect xsheet(street(), "cut 31 31\n  carry hero\ncut 32 32\n") == refusal(problem)
    expect xsheet(two_cycles, "cut 4 5\n  carry hero\n") == refusal(problem)
    expect xsheet(stroll(), "cut {each("1 2", "23 24")}\n  carry hero\n") == refusal(problem)
  })
}

test "a bare carry takes every layer that's in a run, and there may be none" with scenarios {
  with_tool(() => {
    outcome = xsheet(street(), "cut 4 8\n  carry\n")
    expect outcome.stdout == sheet(35, [
      "{walk}; {wave}; {hello}; lock greeting 16 25",
      "layer street; hold STREET 35",
      "layer hero; loop walk 27; hold STAND 8",
      "layer flag; loop wave 35",
      "layer mouth; hold REST 15; play hello; hold REST 10",
    ])
    expect remarks(outcome) == [
      "hero now ends walk at frame 27 on W2, not W4",
      "flag now ends wave at frame 35 on F2, not F1",
    ]
    expect xsheet(street(), "cut 1 8\n  carry\n") == xsheet(street(), "cut 1 8\n")
  })
}

test "a bare carry leaves the layers that other lines name" with scenarios {
  before = sheet(16, [
    "{look_alikes}; {wave}",
    "layer hero; hold STAND 8; loop hero_walk 8",
    "layer dog; hold SIT 16",
    "layer flag; loop wave 16",
    "layer sun; hold SUN 16",
  ])

  list = "insert 3 before 9\n  carry\n  loop dog dog_trot from 3\n  show flag LIMP\n"
  with_tool(() => {
    outcome = xsheet(before, list)
    expect outcome.stdout == sheet(19, [
      "{look_alikes}; {wave}",
      "layer hero; hold STAND 8; loop hero_walk 11",
      "layer dog; hold SIT 8; loop dog_trot 3 from 3; hold SIT 8",
      "layer flag; loop wave 8; hold LIMP 3; loop wave 8 from 3",
      "layer sun; hold SUN 19",
    ])
    expect remarks(outcome) == [
      "hero was carried, but never repeats hero_walk in frames 9 to 16",
      "hero now ends hero_walk at frame 19 on 2, not 4",
    ]
  })
}

test "carrying doesn't let an edit split a locked line" with scenarios {
  split = "this would split the locked line greeting, frames 21 to 30"
  with_tool(() => {
    expect xsheet(street(), "{each("cut 20 21", "insert 1 after 25")}\ncarry hero")
      == refusal("1: {split}")
  })
}

test "a bare carry doesn't start a locked laugh ahead of its sound" with scenarios {
  before = sheet(22, [
    "{walk}; {haha}; lock laugh 7 18",
    "layer hero; loop walk 22",
    "layer mouth; hold REST 6; loop haha 12; hold REST 4",
  ])

  with_tool(() => {
    outcome = xsheet(before, "insert 3 before 7\n  carry\n")
    expect outcome.stdout == sheet(25, [
      "{walk}; {haha}; lock laugh 10 21",
      "layer hero; loop walk 25",
      "layer mouth; hold REST 6; hold H 3; loop haha 12; hold REST 4",
    ])
    expect remarks(outcome) == ["hero now ends walk at frame 25 on W1, not W3"]
  })
}

test "a locked laugh is only carried where its layer is named" with scenarios {
  before = sheet(24, [
    "{walk}; {haha}; lock one 1 6; lock two 11 16; lock three 19 24",
    "layer hero; loop walk 24",
    "layer mouth; loop haha 6; hold REST 4; loop haha 6; hold REST 2; loop haha 6",
  ])

  with_tool(() => {
    outcome = xsheet(before, "cut 7 10\n  carry\ninsert 1 before 19\n  carry mouth\n")
    expect outcome.stdout == sheet(21, [
      "{walk}; {haha}; lock one 1 6; lock two 7 12; lock three 16 21",
      "layer hero; loop walk 15; loop walk 6 from 7",
      "layer mouth; loop haha 6; loop haha 6; hold REST 2; loop haha 7",
    ])
    expect remarks(outcome) == [
      "hero now ends walk at frame 21 on W2, not W4",
      "mouth now ends haha at frame 21 on A, not H",
    ]
  })
}
