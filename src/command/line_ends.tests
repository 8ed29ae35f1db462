// A file's lines end with LF or CR LF, and nothing else may look like the end of one.
import server/scenarios { CommandResult, run_command, write_file }
import ../main { with_tool }
import ./runs { failure, xsheet }
import ./scenes { park, still_life }

fn odd_line_end(place: Str) -> CommandResult {
  failure(2, "{place}: lines have to end with LF or CR LF")
}

test "a bare CR can't hide an edit or a lock in the line before it" with scenarios {
  with_tool(() => {
    expect xsheet(park, "# From an old Mac\rcut 1 2\rcut 5 7\r") == odd_line_end("scene.edits:1")
    expect xsheet(park, "insert 6 after 1\nshow hero A\rcut 5 7\n") == odd_line_end("scene.edits:2")
    expect xsheet("{still_life}# Dialogue\rlock hello 1 2\n", "cut 1 1")
      == odd_line_end("scene.sheet:5")
  })
}

// All that Unicode calls a line break, and the pairs that come of converting a file badly.
table LineEnd         | text: Str {
  lf                  | "\n"
  cr_lf               | "\r\n"
  cr_cr_lf            | "\r\r\n"
  lf_cr               | "\n\r"
  cr                  | "\r"
  vertical_tab        | "\x0b"
  form_feed           | "\x0c"
  next_line           | "\u{85}"
  line_separator      | "\u{2028}"
  paragraph_separator | "\u{2029}"
}

type LineNumber = Int where 1 <= it <= 5

// One line ends oddly, and every line matters to the output.
test "a file means what an editor shows, or is refused" (
  end: LineEnd,
  odd_line: LineNumber,
  has_comments: Bool,
) with scenarios {
  odd_file = each("talk", "notes")
  sheet = ["xsheet 1", "frames 4", "lock hi 2 3", "layer ann", "hold A 4", "lock bye 4 4"]
  list = ["cut 1 1", "insert 5 after 4", "show ann B", "insert 4 before 2", "show ann C", "# Done"]
  with_tool(() => {
    for (file, lines) in [("talk", sheet), ("notes", list)] {
      var text = ""
      for index, line in lines {
        text.add(if has_comments { "{line} # note" } else { "{line}" })
        text.add(if file == odd_file and index + 1 == odd_line { end.text } else { "\n" })
      }

      write_file(file, text)
    }

    outcome = run_command("talk --edits notes")
    if end.text.has('\n') {
      expect outcome.stdout
        == "xsheet 1\nframes 12\nlock hi 5 6\nlock bye 7 7\n"
          + "layer ann\n  hold C 4\n  hold A 3\n  hold B 5\n"
    } else {
      expect outcome == odd_line_end("{odd_file}:{odd_line}")
    }
  })
}
