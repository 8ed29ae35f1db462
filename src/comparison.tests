import ./samples { pattern, solo }
import ./sheets { Pattern }

fn verdict(body: Str, patterns: [Pattern] = []) -> Text {
  confirm("new", "xsheet 1\n{body}", Document.of_holds(solo("A A B"), patterns)) catch e {
    return e.difference
  }

  "same"
}

test "the first difference is named" {
  expect verdict("frames 3\nlayer hero\nhold A 2\nhold B 1") == "same"
  expect verdict("frames 3\nlayer hero\nhold A 1\nhold B 2") == "frame 2 of hero shows B, not A"
  expect verdict("frames 2\nlayer hero\nhold A 2") == "it has 2 frames, not 3"
  expect verdict("frames 3") == "it has different layers"
  expect verdict("frames 3\nlock hi 1 2\nlayer hero\nhold A 2\nhold B 1")
    == "it has different locks"
  expect verdict("frames 3\nlayer hero\nplay hi")
    == "line 4 is refused: there's no track named hi above this line"
}

test "a named cycle or track has to be kept as it is, even if no layer uses it" {
  named = [pattern(:cycle, "walk", "W1 W1 W2"), pattern(:track, "hi", "H I")]
  head = "frames 3\nlayer hero\nhold A 2\nhold B 1\ncycle walk W1*2 W2\n"
  expect verdict("{head}track hi H I", named) == "same"
  expect verdict("{head}track hi H I\ncycle hero.1 A B", named) == "same"
  last_line = each("", "cycle hi H I", "track ho H I", "track hi H I*2", "track hi I H")
  expect verdict("{head}{last_line}", named) == "it doesn't keep the track hi"
}
