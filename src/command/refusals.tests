// What the command says of edits that it refuses. The other files have those for their own rules.
import server/scenarios { read_file }
import ../main { with_tool }
import ./runs { failure, refusal, xsheet }
import ./scenes { park, sheet, walk }

test "a refused edit is explained, and nothing is written" with scenarios {
  split = "this would split the locked line greeting, frames 25 to 36"
  (list, problem) = each(
    ("cut 1 2\ncut 20 25", "2: {split}"),
    ("insert 1 before 36", "1: {split}"),
    ("cut 3 5\ncut 1 3", "1: this overlaps the cut on line 2"),
    ("cut 3 5\ninsert 1 before 3", "2: that frame is cut on line 1"),
    ("cut 3 5\ninsert 1 after 3", "2: that frame is cut on line 1"),
    ("cut 3 5\ninsert 1 before 5", "2: that frame is cut on line 1"),
    ("cut 3 5\ninsert 1 after 5", "2: that frame is cut on line 1"),
    ("cut 48 49", "1: this is past the sheet's last frame"),
    ("insert 1 after 1\nshow cat C", "2: the sheet has no layer named cat"),
    ("insert 999999999 after 1", " the sheet would have more than 999999999 frames"),
  )

  with_tool(() => {
    expect xsheet(park, list, "--out new") == refusal(problem)
    expect read_file("new") is none
  })
}

test "an edit list that can't be read is reported, and nothing is written" with scenarios {
  with_tool(() => {
    expect xsheet(park, "cut 1", "--out new")
      == failure(2, "scene.edits:1: expected 'cut FIRST LAST'")
    expect read_file("new") is none
  })
}

test "any line that names a missing layer is reported by its own number" with scenarios {
  var lines: List<Text> = ["show hero HOP", "carry", "# a note"]
  at = each(0..=lines.size)
  lines.insert(at, each("show nobody A", "loop nobody walk", "carry nobody"))
  with_tool(() => {
    expect xsheet(
      sheet(4, [walk, "layer hero; hold STAND 4"]),
      "insert 3 after 2\n  {lines.join("\n  ")}\n",
    ) == refusal("{at + 2}: the sheet has no layer named nobody")
  })
}
