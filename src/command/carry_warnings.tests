// What standard error says of carried runs: those that never repeat, and their last poses.
import server/scenarios
import ../main { with_tool }
import ./runs { remarks, xsheet }
import ./scenes { haha, sheet, two_walks, walk }

test "a door that carrying opens twice is reported" with scenarios {
  cycle = "cycle hero.1 1 2 3 4 5 6 7 8"
  before = sheet(16, [
    cycle,
    "layer hero; loop hero.1 16",
    "layer door; hold 1 4; loop hero.1 3; hold 3 9",
  ])

  with_tool(() => {
    outcome = xsheet(before, "insert 8 after 6\n  carry\n")
    expect outcome.stdout == sheet(24, [
      cycle,
      "layer hero; loop hero.1 24",
      "layer door; hold 1 4; loop hero.1 11; hold 3 9",
    ])
    expect remarks(outcome) == ["door was carried, but never repeats hero.1 in frames 5 to 7"]
  })
}

test "of the two runs beside a cut, only the later is reported for never repeating" with scenarios {
  first = each(10, 2)
  before = sheet(first + 12, [walk, "layer hero; loop walk {first}; hold STAND 4; loop walk 8"])
  with_tool(() => {
    outcome = xsheet(before, "cut {first + 1} {first + 4}\n  carry hero\n")
    expect outcome.stdout == sheet(first + 8, [walk, "layer hero; loop walk {first + 8}"])
    expect remarks(outcome) == [
      "hero was carried, but never repeats walk in frames {first + 5} to {first + 12}",
      "hero now ends walk at frame {first + 8} on W1, not W4",
    ]
  })
}

test "runs that never repeat come between the lost lines and the poses, even if they're dropped"
    with scenarios {
  before = sheet(12, [
    "{walk}; {haha}; lock bye 12 12",
    "layer hero; hold STAND 2; loop walk 4; loop walk 6",
    "layer mouth; loop haha 4; hold REST 8",
  ])

  list = "insert 1 after 8\ncarry\ninsert 1 after 3\ncarry\ninsert 1 after 4\ncarry\nlength 8"
  with_tool(() => {
    expect remarks(xsheet(before, list)) == [
      "the locked line bye was cut out whole",
      "hero was carried, but never repeats walk in frames 3 to 6",
      "hero was carried, but never repeats walk in frames 7 to 12",
      "mouth was carried, but never repeats haha in frames 1 to 4",
      "hero now ends walk at frame 8 on W3, not W2",
      "mouth now ends haha at frame 6 on H, not A",
      "dropped 7 frames from the end",
    ]
  })
}

// This walk is just one round, so carrying it is always reported, ahead of any last pose.
fn one_round() -> Text { sheet(16, [walk, "layer hero; loop walk 8; hold STAND 8"]) }

const never_repeats = "hero was carried, but never repeats walk in frames 1 to 8"

test "a run's last pose is at its last kept frame, or the last that's carried after that"
    with scenarios {
  (list, pose) = each(
    ("insert 2 after 1\ncarry\ncut 5 6\ncut 7 9", "6 on W3, not W2"),
    ("insert 4 after 8\ninsert 3 after 8\ncarry\ninsert 5 after 8", "15 on W2, not W4"),
    ("insert 3 before 8\ncarry\ninsert 5 before 8", "16 on W2, not W4"),
  )

  with_tool(() => {
    expect remarks(xsheet(one_round(), list))
      == [never_repeats, "hero now ends walk at frame {pose}"]
  })
}

test "a run that ends on the same drawing has no last pose reported" with scenarios {
  with_tool(() => {
    expect remarks(xsheet(one_round(), "cut 2 2\ncarry")) == [never_repeats]
    expect remarks(xsheet(one_round(), "insert 8 after 8\ncarry")) == [never_repeats]
    expect remarks(xsheet(one_round(), "cut 2 4")) == []
  })
}

test "the first of two runs has its last pose reported, unless it's carried on into the second"
    with scenarios {
  list = "insert 2 after 1\ncarry\ninsert 2 after 30\ncarry\ncut 12 24\n"
  with_tool(() => {
    expect remarks(xsheet(two_walks(), list)) == [
      "hero now ends walk at frame 13 on W3, not W2",
      "hero now ends walk at frame 31 on W1, not W4",
    ]
    expect remarks(xsheet(two_walks(), "{list}carry")) == []
  })
}
