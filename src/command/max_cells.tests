// The limit on how many cells a sheet may have.
import server/scenarios
import ../main { with_tool }
import ./runs { failure, refusal, xsheet }
import ./scenes { edited_park, park, park_edits, still_life, two_greetings }

fn over(limit: Int) -> Text { "would have more than {limit} cells (see --max-cells)" }

// The park has 48 frames on 4 layers, and its example edits add 4 frames.
test "layers may have just as many cells as the limit, before and after edits" with scenarios {
  with_tool(() => {
    expect xsheet(park, options: "--max-cells 192").exit_code == 0
    expect xsheet(park, options: "--max-cells 191")
      == failure(2, "scene.sheet:27: the layers {over(191)}")
    expect xsheet(park, park_edits, "--max-cells 208").stdout == edited_park
    expect xsheet(park, park_edits, "--max-cells 207") == refusal(" the layers {over(207)}")
  })
}

test "the limit on cells applies before and after the change of length" with scenarios {
  with_tool(() => {
    list = each("length 9", "insert 7 after 2\nlength 1")
    expect xsheet(still_life, list, "--max-cells 9").exit_code == 0
    expect xsheet(still_life, list, "--max-cells 8") == refusal(" the layers {over(8)}")
  })
}

test "an insertion can't pass the limit, even if a length line drops its frames" with scenarios {
  with_tool(() => {
    expect xsheet(two_greetings(), "insert 1 after 24\nlength 24\n", "--max-cells 49")
      == refusal(" the layers {over(49)}")
  })
}

test "cycles and tracks share the limit, and so do locks that overlap" with scenarios {
  with_tool(() => {
    named = "{still_life}cycle walk A*3 B\ntrack hi H I*2"
    expect xsheet(named, options: "--max-cells 7").exit_code == 0
    expect xsheet(named, options: "--max-cells 6")
      == failure(2, "scene.sheet:6: the cycles and tracks {over(6)}")

    chorus = "{still_life}layer sky\nhold SKY 2\nlock ann 1 2\nlock bo 2 2"
    expect xsheet(chorus, options: "--max-cells 6").exit_code == 0
    expect xsheet(chorus, options: "--max-cells 5")
      == failure(2, "scene.sheet: the locks {over(5)}")
  })
}

test "the cycles that the new writer adds don't stop its version from reading back" with scenarios {
  with_tool(() => {
    steps = "hold A 1\nhold B 1\nhold C 1\n".repeat(3)
    full = "xsheet 1\nframes 9\ntrack hi H*9\nlayer hero\n{steps}"
    expect xsheet(full, options: "--max-cells 9").stdout.ends_with("loop hero.1 9\n")
  })
}
