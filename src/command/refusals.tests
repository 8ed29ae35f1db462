// What the command says of edits that it refuses. The other files have those for their own rules.
import server/scenarios { read_file }
import ../main { with_tool }
import ./runs { failure, refusal, xsheet }
import ./scenes { park, sheet, street, two_greetings, walk }

test "a refused edit is explained, and nothing is written" with scenarios {
  split = "this would split the locked line greeting, frames 25 to 36"
  (list, problem) = each(
    ("cut 1 2\ncut 20 25", "2: {split}"),
    ("insert 1 before 36", "1: {split}"),
    ("cut 3 5\ncut 1 3", "1: this overlaps the cut on line 2"),
    ("cut 3 5\ninsert 1 before 3", "2: that frame is cut on line 1"),
    ("cut 3 5\ninsert 1 after 3", "2: that frame is cut on line 1"),
    ("cut 3 5\ninsert 1 before 5", "2: that frame is cut on line 1"),
    ("cut 3 5\ninsert 1 after 5", "2: that frame is cut on line 1"),
    ("cut 48 49", "1: this is past the sheet's last frame"),
    ("insert 1 after 1\nshow cat C", "2: the sheet has no layer named cat"),
    ("insert 999999999 after 1", " the sheet would have more than 999999999 frames"),
  )

  with_tool(() => {
    expect xsheet(park, list, "--out new") == refusal(problem)
    expect read_file("new") is none
  })
}

test "an edit list that can't be read is reported, and nothing is written" with scenarios {
  with_tool(() => {
    expect xsheet(park, "cut 1", "--out new")
      == failure(2, "scene.edits:1: expected 'cut FIRST LAST'")
    expect read_file("new") is none
  })
}

test "any line that names a missing layer is reported by its own number" with scenarios {
  var lines: List<Text> = ["show hero HOP", "carry", "# a note"]
  at = each(0..=lines.size)
  lines.insert(at, each("show nobody A", "loop nobody walk", "carry nobody"))
  standing = sheet(4, [walk, "layer hero; hold STAND 4"])
  with_tool(() => {
    expect xsheet(standing, "insert 3 after 2\n  {lines.join("\n  ")}\n")
      == refusal("{at + 2}: the sheet has no layer named nobody")
  })
}

test "a split lock is reported ahead of an earlier carry of a missing layer" with scenarios {
  with_tool(() => {
    expect xsheet(two_greetings(), "insert 2 after 1\n  carry nobody\ncut 15 17\n")
      == refusal("3: this would split the locked line second, frames 17 to 20")
  })
}

// Each of these is reported ahead of all those above it, though it's listed after them.
const mistakes: List<(Text, Text)> = [
  ("length 22", "1: this would split the locked line greeting"),
  ("insert 1 after 4\ncarry mouth", "3: mouth can't be carried"),
  ("insert 1 after 6\ncarry cat", "5: the sheet has no layer named cat"),
  ("insert 1 after 8\nloop hero hello", "7: the sheet has no cycle named hello"),
  ("insert 1 after 10\nshow hero walk", "9: walk is a cycle or a track"),
  ("insert 999999999 after 12", " the sheet would have more than 999999999 frames"),
  ("cut 20 21", "11: this would split the locked line greeting"),
  ("insert 1 after 38\nshow dog D", "13: the sheet has no layer named dog"),
  ("cut 40 41", "14: this is past the sheet's last frame"),
]

test "of several wrong edits, the kind of mistake decides which is reported" with scenarios {
  last = each(0..mistakes.size)
  list = mistakes[..=last].map(mistake => mistake.0).join("\n")
  with_tool(() => {
    outcome = xsheet(street(), list)
    expect outcome.exit_code == 1
    expect outcome.stderr.starts_with("xsheet: scene.edits:{mistakes[last].1}")
  })
}
