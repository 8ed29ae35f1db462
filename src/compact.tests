import ./legacy { Legacy }
import ./samples { all_holds, layer, pattern, solo }
import ./sheets { Kind, Lock, Sheet }

// Returns the lines after the header, on one line, having checked that they read back.
fn written(sheet: Sheet, patterns: [Pattern] = []) -> Text {
  text = write(all_holds(sheet, patterns))
  expect Legacy.read(text).sheet == sheet
  text.lines()[2..].map(line => "{line.trim()}").join("; ")
}

// Returns the entries of a layer with these drawings, in a sheet that has a walk and a mouth track.
fn hero(words: Str) -> Text {
  patterns = [pattern(:cycle, "walk", "W1 W1 W2 W2 W3 W3"), pattern(:track, "hi", "- H I I -")]
  head = "cycle walk W1*2 W2*2 W3*2; track hi - H I*2 -; layer hero; "
  "{written(solo(words), patterns).strip_prefix(head) else panic("the definitions changed")}"
}

test "a drawing that stays up is one hold" {
  expect written(solo("A A A B A")) == "layer hero; hold A 3; hold B 1; hold A 1"
  expect written(solo("")) == "layer hero"
}

test "a cycle is joined at the right phase, even partway through a drawing" {
  expect hero("W1 W1 W2 W2 W3 W3 W1 W1 W2") == "loop walk 9"
  expect hero("W3 W1 W1 W2 W2 W3") == "loop walk 6 from 6"
  expect hero("W1 W1 W2 W2 W3 W2 W3 W3 W1 W1") == "loop walk 5; loop walk 5 from 4"
}

test "a cycle is joined without a hold, even at a drawing that it shows in two places" {
  blink = [pattern(:cycle, "blink", "O O H S H O O")]
  expect written(solo("O O O O H S H O"), blink).ends_with("layer hero; loop blink 8 from 6")

  limp = [pattern(:cycle, "limp", "A B C A A A B C")]
  expect written(solo("A A A B C"), limp).ends_with("layer hero; loop limp 5 from 4")
}

test "a hold may run into a cycle or a track, and out of it" {
  expect hero("W1 W1 W1 W2 W2 W3 W3 W3") == "hold W1 1; loop walk 6; hold W3 1"
  expect hero("- - - H I I - - H I I - -") == "hold - 2; play hi; play hi; hold - 1"
}

test "part of a track, or two drawings of a cycle, are holds" {
  expect hero("- H I I") == "hold - 1; hold H 1; hold I 2"
  expect hero("H I I -") == "hold H 1; hold I 2; hold - 1"
  expect hero("W1 W1 W2 W2") == "hold W1 2; hold W2 2"
}

test "the pattern that reaches furthest wins" {
  patterns = [pattern(:track, "hi", "A B C"), pattern(:cycle, "chatter", "A B C D")]
  expect written(solo("A B C D A B C X A B C"), patterns)
    .ends_with("loop chatter 7; hold X 1; play hi")
}

test "a cycle is rediscovered, and resumed at its phase after a jump" {
  walk = "W1 W1 W2 W2 W3 W3 "
  expect written(solo("S S W2 W3 W3 {walk.repeat(3)}W1 W3 W3 {walk.repeat(2)}"))
    == "cycle hero.1 W1*2 W2*2 W3*2; layer hero; hold S 2; loop hero.1 22 from 4; "
      + "loop hero.1 14 from 5"
}

test "layers share a cycle that they join at different phases" {
  layers = [layer("ann", "B C A ".repeat(3)), layer("bo", "C A B ".repeat(3))]
  expect written(Sheet { length: 9, layers, locks: [] })
    == "cycle ann.1 A B C; layer ann; loop ann.1 9 from 2; layer bo; loop ann.1 9 from 3"
}

test "a named cycle isn't defined again, and a new one takes a free name" {
  expect hero("W2 W2 W3 W3 W1 W1 ".repeat(4)) == "loop walk 24 from 3"
  expect written(solo("A B C ".repeat(3)), [pattern(:track, "hero.1", "X")])
    == "track hero.1 X; cycle hero.2 A B C; layer hero; loop hero.2 9"
}

test "a new cycle that layers share passes over a name that's taken" {
  layers = [layer("ann", "B C A ".repeat(3)), layer("bo", "C A B ".repeat(3))]
  expect written(Sheet { length: 9, layers, locks: [] }, [pattern(:track, "ann.1", "X")])
    == "track ann.1 X; cycle ann.2 A B C; "
      + "layer ann; loop ann.2 9 from 2; layer bo; loop ann.2 9 from 3"
}

test "two cuts that happen to repeat don't make a new cycle of a named walk, but many do" {
  walk = "W1 W1 W2 W2 W3 W3 "
  stretch = "W2 W2 W3 W3 {walk.repeat(2)}"
  expect hero(stretch.repeat(3)) == List.filled(3, "loop walk 16 from 3").join("; ")
  expect written(solo(stretch.repeat(20)), [pattern(:cycle, "walk", walk)])
    .ends_with("layer hero; loop hero.1 320 from 13")
}

test "a track that's played over and over stays a track" {
  expect hero("- H I I - X ".repeat(3)) == List.filled(3, "play hi; hold X 1").join("; ")
}

test "a locked line that's spoken twice becomes a shared track, and a walk behind it doesn't" {
  layers = [
    layer("ann", "H I I O - - - - - - - -"),
    layer("bo", "- - - - - - - - H I I O"),
    layer("hero", "A B C D ".repeat(3)),
  ]

  locks = [Lock { name: "hi", start: 0, end: 4 }, Lock { name: "reply", start: 8, end: 12 }]
  expect written(Sheet { length: 12, layers, locks })
    == "cycle hero.1 A B C D; track hi.1 H I*2 O; lock hi 1 4; lock reply 9 12; "
      + "layer ann; play hi.1; hold - 8; layer bo; hold - 8; play hi.1; layer hero; loop hero.1 12"
}

// Returns what's written for two layers that show these drawings during one lock.
fn duet(words: Str) -> Text {
  length = solo(words).length
  layers = [layer("ann", words), layer("bo", words)]
  written(Sheet { length, layers, locks: [Lock { name: "hi", start: 0, end: length }] })
}

test "a new track needs three drawings" {
  expect duet("H I O").starts_with("track hi.1 H I O; lock")
  expect duet("H I I").starts_with("lock")
}

test "a new track that only one layer would play isn't defined" {
  layers = [layer("ann", "X Y A B C"), layer("bo", "- - A B C")]
  sheet = Sheet { length: 5, layers, locks: [Lock { name: "hi", start: 2, end: 5 }] }
  expect written(sheet, [pattern(:cycle, "walk", "X Y A")])
    == "cycle walk X Y A; lock hi 3 5; layer ann; loop walk 3; hold B 1; hold C 1; "
      + "layer bo; hold - 2; hold A 1; hold B 1; hold C 1"
}

test "a cycle is found beside a named walk, even if their scene comes twice" {
  walk = "W1 W2 W3 W4 W5 W6 W7 W8"
  scene = "{walk} {walk} R1 R2 R3 R1 R2 R3 "
  expect written(solo(scene.repeat(2)), [pattern(:cycle, "walk", walk)])
    == "cycle walk {walk}; cycle hero.1 R1 R2 R3; layer hero; "
      + "loop walk 16; loop hero.1 6; loop walk 16; loop hero.1 6"
}

// A sheet with two locks of this length. The second is at its end.
fn said_twice(words: Str, start: Size, length: Size) -> Sheet {
  sheet = solo(words)
  again = Lock { name: "again", start: sheet.length - length, end: sheet.length }
  Sheet { ..sheet, locks: [Lock { name: "hi", start, end: start + length }, again] }
}

test "a line is shared, even if its scene comes twice" {
  sheet = said_twice("C1 C2 C3 C4 C1 C2 C3 C4 H A I ".repeat(2), 8, 3)
  expect written(sheet, [pattern(:cycle, "chew", "C1 C2 C3 C4")])
    == "cycle chew C1 C2 C3 C4; track hi.1 H A I; lock hi 9 11; lock again 20 22; "
      + "layer hero; loop chew 8; play hi.1; loop chew 8; play hi.1"
}

test "a line is shared, even if a cycle that isn't worth naming would run into it" {
  expect written(said_twice("M A O A M A M A O A M", 0, 5))
    == "track hi.1 M A O A M; lock hi 1 5; lock again 7 11; "
      + "layer hero; play hi.1; hold A 1; play hi.1"
}

test "a line whose scene comes twice is shared, even if a piece of it matches a named cycle" {
  sheet = said_twice("C1 C2 C3 C4 C1 C2 C3 C4 C1 C2 C3 C4 H C2 C3 C4 I ".repeat(2), 12, 5)
  expect written(sheet, [pattern(:cycle, "chew", "C1 C2 C3 C4")])
    .ends_with("layer hero; loop chew 12; play hi.1; loop chew 12; play hi.1")
}

test "of two lines that each run into the other, the first is shared" {
  locks = "lock a 1 3; lock b 3 5; lock c 7 9; lock d 9 11"
  expect rewritten(11, "{locks}; layer hero; {holds("A B C D A X C D A B C")}")
    == "play a.1; {holds("D A X C D")}; play a.1"
}

test "a track stays shared where a cycle would show just the same frames" {
  patterns = [pattern(:track, "hi", "A B C"), pattern(:cycle, "chatter", "A B C")]
  expect written(solo("A B C X ".repeat(6)), patterns).ends_with("play hi; hold X 1")
}

test "a new cycle is defined as soon as it saves space" {
  expect written(solo("A B A B A")) == "cycle hero.1 A B; layer hero; loop hero.1 5"

  // Each round takes one loop of the named walk, so a cycle of 8 exposures pays from 8 rounds.
  walk = [pattern(:cycle, "walk", "A B C")]
  expect not written(solo("A B C A B C A B ".repeat(7)), walk).contains("hero.1")
  expect written(solo("A B C A B C A B ".repeat(8)), walk).ends_with("hero.1 64 from 3")
}

test "a loop doesn't run on into a track that begins with its next drawing" {
  patterns = [pattern(:cycle, "chatter", "A B C"), pattern(:track, "hi", "A H I")]
  expect written(solo("A B C A B C A H I"), patterns).ends_with("loop chatter 6; play hi")
  expect written(solo("A B C ".repeat(3) + "A H I"), patterns[1..]).ends_with("hero.1 9; play hi")
}

test "a lock that's wider than the sheet's own track doesn't replace it" {
  layers = [layer("ann", "- H I O -"), layer("bo", "- H I O -")]
  sheet = Sheet { length: 5, layers, locks: [Lock { name: "line", start: 0, end: 5 }] }
  mouth = "hold - 1; play hi; hold - 1"
  expect written(sheet, [pattern(:track, "hi", "H I O")])
    == "track hi H I O; lock line 1 5; layer ann; {mouth}; layer bo; {mouth}"
}

// Takes a sheet's lines after the header, on one line, and returns its last layer's in that form.
fn rewritten(frames: Int, lines: Str) -> Text {
  text = write(Legacy.read("xsheet 1\nframes {frames}\n{lines.replace("; ", "\n")}"))
  entries = text.split_text("layer ").last() else panic("there's no layer")
  entries.lines()[1..].map(line => "{line.trim()}").join("; ")
}

fn holds(words: Str) -> Text { words.words().map(word => "hold {word} 1").join("; ") }

test "the animator's loop takes in the holds on both sides, and joins one that's in step" {
  head = "cycle walk 1*2 2 3; cycle trot 1*2 2 3; layer dog"
  expect rewritten(10, "{head}; {holds("1 1 1 2 3")}; loop trot 1; {holds("1 2 3 3")}")
    == "hold 1 1; loop trot 8; hold 3 1"
  expect rewritten(5, "{head}; loop trot 1; hold 1 1; loop trot 1 from 3; loop trot 2 from 4")
    == "loop trot 5"
  expect rewritten(4, "{head}; loop trot 1; loop trot 1; loop walk 2 from 2")
    == "loop trot 1; loop trot 1; loop walk 2 from 2"
}

test "the animator's loop takes all of a track that's in the holds beside it, or none of it" {
  head = "track hi 1 8 3; track count 1 2 3; cycle walk 1 2 3 4; layer hero"
  expect rewritten(7, "{head}; loop walk 4; {holds("1 8 3")}") == "loop walk 4; play hi"
  expect rewritten(4, "{head}; {holds("1 8 3")}; loop walk 1 from 4")
    == "play hi; loop walk 1 from 4"
  expect rewritten(7, "{head}; {holds("1 2 3")}; loop walk 1 from 4; {holds("1 2 3")}")
    == "loop walk 7"
}

test "a loop that wins a tie with a track goes on past the track's end" {
  head = "cycle idle 5 6 1; cycle walk 1 2 3 4; track count 1 2 3; layer hero"
  expect rewritten(7, "{head}; loop idle 2; {holds("1 2 3 4 1")}") == "loop idle 2; loop walk 5"
}

test "a track that's defined before a cycle wins a tie with it" {
  head = "track count 1 2 3; cycle idle 5 6 1; cycle walk 1 2 3 4; layer hero"
  expect rewritten(7, "{head}; loop idle 2; {holds("1 2 3 4 1")}")
    == "loop idle 2; play count; hold 4 1; hold 1 1"
}

test "a loop that wins a tie with a track takes in the holds before it" {
  head = "cycle skip 9 4 1; cycle walk 1 2 3 4; track count 1 2 3; layer hero"
  expect rewritten(5, "{head}; {holds("9 4 1 2 3")}") == "hold 9 1; loop walk 4 from 4"
}

test "once a track has lost a tie, the loop that reaches furthest takes its place" {
  head = "cycle idle 5 6 1; cycle run 1 2 3; cycle walk 1 2 3 4; track count 1 2 3; layer hero"
  expect rewritten(7, "{head}; loop idle 2; {holds("1 2 3 4 1")}") == "loop idle 2; loop walk 5"
}

test "holds go to a cycle that the layer uses, but not to one that another layer does" {
  head = "cycle walk 1 2 3; cycle trot 1 2 3; layer cat; loop trot 5; layer dog"
  expect rewritten(5, "{head}; {holds("1 2 3 X")}; loop trot 1").starts_with("loop trot 3; hold X")
  expect rewritten(5, "{head}; {holds("1 2 3 X X")}") == "loop walk 3; hold X 2"
}

test "new cycles and tracks are only found in holds" {
  strides = List.filled(20, "loop walk 5").join("; ")
  expect rewritten(100, "cycle walk A B C; layer hero; {strides}") == strides

  line = "track oh H I; lock hi 1 3; layer ann; play oh; hold O 1; layer bo; play oh; hold O 1"
  expect rewritten(3, line) == "play oh; hold O 1"
}

// With so few drawings, generated patterns often match, overlap and nearly match.
type Drawing = a | b | c
data Motif { kind: Kind, first: Drawing, rest: List<Drawing>, is_named: Bool }
data Passage { motif: u8, phase: u8, length: u8 }

fn Motif.drawings(self) -> List<Text> { ["{@first}"] + @rest.map(drawing => "{drawing}") }

fn played(motifs: [Motif], passages: [Passage]) -> List<Text> {
  passages.flat_map(passage => {
    source = motifs[passage.motif % motifs.size].drawings()
    List.filled_by(passage.length, step => source[(passage.phase + step) % source.size])
  })
}

fn named(motifs: [Motif]) -> List<Pattern> {
  var patterns = List<Pattern>()
  for index, motif in motifs {
    if motif.is_named {
      patterns.push(Pattern { kind: motif.kind, name: "p{index}", drawings: motif.drawings() })
    }
  }

  patterns
}

test "any layers read back, whatever patterns are named" (
  first: Motif,
  others: List<Motif>,
  passages: List<Passage>,
) {
  motifs: List<Motif> = [first] + others
  drawings = played(motifs, passages)
  patterns = named(motifs)
  layers = [layer("ann", drawings.join(" ")), layer("bo", drawings.reversed().join(" "))]
  sheet = Sheet { length: drawings.size, layers, locks: [] }
  read = Legacy.read(write(all_holds(sheet, patterns)))
  expect read.sheet == sheet
  expect read.patterns.first_items(patterns.size) == patterns
}

test "any stretch of any named cycle is one loop" (motif: Motif, phase: u8, length: u8) {
  round = motif.drawings()
  drawings = List.filled_by(length, step => round[(phase + step) % round.size])
  if exposures.list(drawings).size < 3 { return }  // That's too little to call a cycle.

  cycle = Pattern { kind: :cycle, name: "walk", drawings: round }
  expect written(solo(drawings.join(" ")), [cycle]).contains("layer hero; loop walk {length}")
}

test "a hold never takes a frame that the loop after it could show" (
  first: Motif,
  others: List<Motif>,
  passages: List<Passage>,
) {
  motifs: List<Motif> = [first] + others
  patterns = named(motifs.map(motif => Motif { ..motif, kind: :cycle }))
  layout = discovery.layout(all_holds(solo(played(motifs, passages).join(" ")), patterns))
  chosen = layout.layers[0]
  for at in 1..chosen.size {
    if (chosen[at - 1].source, chosen[at].source) is (:hold(held), :pattern(index, phase)) {
      round = layout.patterns[index].drawings
      expect round[(phase - 1).floor_mod(round.size)] != held
    }
  }
}

test "a track of one or two drawings makes no difference to how holds are written" (
  first: Motif,
  others: List<Motif>,
  passages: List<Passage>,
  opening: Drawing,
  closing: Drawing,
) {
  motifs: List<Motif> = [first] + others
  sheet = solo(played(motifs, passages).join(" "))
  oh = pattern(:track, "oh", "{opening} {closing}")
  expect written(sheet, [oh] + named(motifs)).cut_text("; ").1 == written(sheet, named(motifs))
}
