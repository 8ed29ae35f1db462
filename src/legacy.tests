// These tests call the real Python code.
import ./samples { layer, pattern, solo }
import ./sheets { Link, Lock, Sheet }

test "holds, cycles and a shared track are spelled out" {
  document = Legacy.read("""
    xsheet 1
    frames 7  # a comment

    cycle walk W1*2 W2
    track hi H I*2
    lock greeting 2 4
    layer hero
      loop walk 4
      loop walk 3 from 3
    layer ann
      hold - 1
      play hi
      play hi
    layer bo
      play hi
      hold - 4
    """)

  expect document.patterns == [pattern(:cycle, "walk", "W1 W1 W2"), pattern(:track, "hi", "H I I")]
  expect document.sheet == Sheet {
    length: 7,
    layers: [
      layer("hero", "W1 W1 W2 W1 W2 W1 W1"),
      layer("ann", "- H I I H I I"),
      layer("bo", "H I I - - - -"),
    ],
    locks: [Lock { name: "greeting", start: 1, end: 4 }],
  }

  walk = Link { pattern: 0, phase: 0, start: 0, end: 4 }
  hi = Link { pattern: 1, phase: 0, start: 0, end: 3 }
  expect document.notations.map(notation => notation.links) == [
    [walk, Link { ..walk, phase: 2, start: 4, end: 7 }],
    [Link { ..hi, start: 1, end: 4 }, Link { ..hi, start: 4, end: 7 }],
    [hi],
  ]
}

test "a sheet from Windows is read, and a name keeps Unicode's spaces" {
  text = "\u{feff}xsheet 1\r\nframes 1\r\nlayer hero\r\n\thold é\u{a0}\u{2028}1 1\r\n"
  expect Legacy.read(text).sheet == solo("é\u{a0}\u{2028}1")
}

fn refusal(text: Str) -> Text {
  _ = Legacy.read(text) catch e { return "{e.line}: {e.message}" }
  "accepted"
}

// The body begins on line 3 of a sheet of 4 frames.
fn body_refusal(body: Str) -> Text { refusal("xsheet 1\nframes 4\n{body}") }

test "a sheet needs its header" {
  expect refusal("") == "1: expected 'xsheet 1'"
  expect refusal("\nxsheet 2") == "2: expected 'xsheet 1'"
  expect refusal("xsheet 1") == "2: expected 'frames COUNT'"
  expect refusal("xsheet 1\nframes 1000000000")
    == "2: '1000000000' isn't a number from 0 to 999999999"
}

test "a layer has to be as long as the sheet" {
  expect body_refusal("layer a\nhold A 3\nlayer b\nhold A 4")
    == "3: layer a has 3 of the sheet's 4 frames"
  expect body_refusal("layer a\nhold A 4\nhold B 1") == "5: layer a runs past the sheet's 4 frames"
  expect body_refusal("layer a\nhold A 999999999") == "4: layer a runs past the sheet's 4 frames"
}

test "a mistake is reported with its line" {
  expect body_refusal("hold A 4") == "3: frames have to be in a layer"
  expect body_refusal("layer a\nhold A") == "4: expected 'hold DRAWING COUNT'"
  expect body_refusal("layer a\nhold A 0") == "4: '0' isn't a number from 1 to 999999999"
  expect body_refusal("layer a\nhold A ²") == "4: '²' isn't a number from 1 to 999999999"
  expect body_refusal("layer a\nhold A*2 4") == "4: 'A*2' isn't a name"
  expect body_refusal("layer a\nlayer a") == "4: the name a is already taken"
  expect body_refusal("cycle c *2") == "3: '' isn't a name"
  expect body_refusal("track t") == "3: expected 'track NAME DRAWING[*COUNT]...'"
  expect body_refusal("cycle c A B\nlayer a\nplay c")
    == "5: there's no track named c above this line"
  expect body_refusal("cycle c A B\nlayer a\nloop c 4 from 3") == "5: cycle c has no frame 3"
  expect body_refusal("lock hi 3 5") == "3: frames 3 to 5 aren't a range of this sheet"
  expect body_refusal("lock hi 3 2") == "3: frames 3 to 2 aren't a range of this sheet"
  expect body_refusal("pan left") == "3: a line can't begin with 'pan'"
}

test "a name can't be malformed or used twice, and a track can't be looped" {
  expect body_refusal("lock hi 1 2\nlock hi 3 4") == "4: the name hi is already taken"
  expect body_refusal("cycle c A B\ntrack c H I") == "4: the name c is already taken"
  expect body_refusal(each("layer a*", "cycle a* A", "lock a* 1 1")) == "3: 'a*' isn't a name"
  expect body_refusal("track t A B\nlayer a\nloop t 4")
    == "5: there's no cycle named t above this line"
}

test "the old writer takes a line for each frame" {
  sheet = Sheet { ..solo("A A B"), locks: [Lock { name: "hi", start: 0, end: 2 }] }
  text = Legacy.write(sheet)
  expect text == "xsheet 1\nframes 3\nlock hi 1 2\nlayer hero\n  hold A 1\n  hold A 1\n  hold B 1\n"
  expect Legacy.read(text).sheet == sheet
}
