import ./samples { solo }

fn verdict(body: Str) -> Text {
  confirm("new", "xsheet 1\n{body}", solo("A A B")) catch e { return e.difference }
  "same"
}

test "the first difference is named" {
  expect verdict("frames 3\nlayer hero\nhold A 2\nhold B 1") == "same"
  expect verdict("frames 3\nlayer hero\nhold A 1\nhold B 2") == "frame 2 of hero shows B, not A"
  expect verdict("frames 2\nlayer hero\nhold A 2") == "it has 2 frames, not 3"
  expect verdict("frames 3") == "it has different layers"
  expect verdict("frames 3\nlock hi 1 2\nlayer hero\nhold A 2\nhold B 1")
    == "it has different locks"
  expect verdict("frames 3\nlayer hero\nplay hi")
    == "line 4 is refused: there's no track named hi above this line"
}
