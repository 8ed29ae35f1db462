import ./samples { all_holds, pattern, solo }
import ./sheets { Pattern }

fn verdict(body: Str, patterns: [Pattern] = []) -> Text {
  confirm("new", "xsheet 1\n{body}", all_holds(solo("A A B"), patterns)) catch e {
    return e.difference
  }

  "same"
}

test "the first difference is named" {
  expect verdict("frames 3\nlayer hero\nhold A 2\nhold B 1") == "same"
  expect verdict("frames 3\nlayer hero\nhold A 1\nhold B 2") == "frame 2 of hero shows B, not A"
  expect verdict("frames 2\nlayer hero\nhold A 2") == "it has 2 frames, not 3"
  expect verdict("frames 3") == "it has different layers"
  expect verdict("frames 3\nlock hi 1 2\nlayer hero\nhold A 2\nhold B 1")
    == "it has different locks"
  expect verdict("frames 3\nlayer hero\nplay hi")
    == "line 4 is refused: there's no track named hi above this line"
}

test "a named cycle or track has to be kept as it is, even if no layer uses it" {
  named = [pattern(:cycle, "walk", "W1 W1 W2"), pattern(:track, "hi", "H I")]
  head = "frames 3\nlayer hero\nhold A 2\nhold B 1\ncycle walk W1*2 W2\n"
  expect verdict("{head}track hi H I", named) == "same"
  expect verdict("{head}track hi H I\ncycle hero.1 A B", named) == "same"
  last_line = each("", "cycle hi H I", "track ho H I", "track hi H I*2", "track hi I H")
  expect verdict("{head}{last_line}", named) == "it doesn't keep the track hi"
}

// Both cycles and both tracks look alike, and the walk shows each drawing in two places.
fn verdict_on_lines(lines: Str) -> Text {
  head = "xsheet 1\nframes 6\ncycle walk A B A B\ncycle trot A B A B\ntrack oh A B\ntrack ah A B\n"
  intended = Legacy.read("{head}layer hero\nhold A 1\nloop walk 3 from 2\nplay oh")
  confirm("new", "{head}layer hero\n{lines}", intended) catch e { return e.difference }
  "same"
}

test "a loop has to keep its cycle and its place there, and a play its track" {
  expect verdict_on_lines("hold A 1\nloop walk 3 from 2\nplay oh") == "same"
  expect verdict_on_lines("loop walk 4\nplay oh") == "same"

  walk = each(
    "loop trot 4",
    "loop walk 4 from 3",
    "loop walk 3\nhold B 1",
    "play oh\nloop walk 2 from 3",
  )
  expect verdict_on_lines("{walk}\nplay oh") == "frames 2 to 4 of hero aren't kept in walk"

  mouth = each("play ah", "loop walk 2", "hold A 1\nhold B 1")
  expect verdict_on_lines("loop walk 4\n{mouth}") == "frames 5 to 6 of hero aren't kept in oh"
}
