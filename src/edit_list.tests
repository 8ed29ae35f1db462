import ./legacy { Legacy }

test "frames are counted from 1, and a cut includes its last" {
  list =
    parse("\u{feff}# notes\r\ncut 3 3\r\n\r\ninsert 4 before 1  # a pause\n\tshow bird F1*2 F2")
  bird = Fill {
    line: 5,
    content: :holds([Hold { drawing: "F1", length: 2 }, Hold { drawing: "F2", length: 1 }]),
  }

  fills = Map<Text, Fill>.of_pairs([("bird", bird)])
  expect list.edits == [
    Edit { line: 2, change: :cut(Cut { start: 2, end: 3 }) },
    Edit { line: 4, change: :insert(Insertion { length: 4, side: :before, frame: 0, fills }) },
  ]
  expect parse("") == EditList { edits: [], target: none }
}

fn refusal(text: Str) -> Text {
  _ = parse(text) catch e { return "{e.line}: {e.message}" }
  "accepted"
}

test "a mistake is reported with its line" {
  expect refusal("\n{each("trim 1 2", "lenght 4")}")
    == "2: expected 'cut', 'insert', 'length', 'show', 'loop' or 'carry'"
  expect refusal("cut 1") == "1: expected 'cut FIRST LAST'"
  expect refusal("cut 2 1") == "1: the cut ends before it begins"
  number = each("0", "-1", "1000000000", "99999999999999999999999")
  expect refusal("cut {number} 1") == "1: '{number}' isn't a number from 1 to 999999999"
  expect refusal("insert 1 at 1")
    == "1: expected 'insert COUNT after FRAME' or 'insert COUNT before FRAME'"
}

test "a fill has to belong to an insertion, and fit in it" {
  expect refusal("show a A") == "1: 'show' has to follow an 'insert'"
  expect refusal("insert 2 after 1\ncut 5 5\nshow a A") == "3: 'show' has to follow an 'insert'"
  expect refusal("insert 2 after 1\nshow a") == "2: expected 'show LAYER DRAWING[*COUNT]...'"
  expect refusal("insert 2 after 1\nshow a *2") == "2: '' isn't a name"
  expect refusal("insert 2 after 1\nshow a A\x01") == "2: 'A\x01' isn't a name"
  expect refusal("insert 2 after 1\nshow a A B*2")
    == "2: the drawings take more frames than are inserted"
  expect refusal("insert 2 after 1\nshow a A\nshow a B")
    == "3: this insertion already has drawings for a"
}

test "a loop line starts from its cycle's first frame, unless it gives another" {
  :insert(insertion) = parse("insert 1 after 1\nloop a from\nloop from walk from 3").edits[0].change
    else panic("that isn't an insertion")

  expect insertion.fills["a"] == Fill { line: 2, content: :cycle("from", 0) }
  expect insertion.fills["from"] == Fill { line: 3, content: :cycle("walk", 2) }
}

test "a loop line has to be well formed, under an insertion, and its layer's only fill" {
  expect refusal("\nloop a walk") == "2: 'loop' has to follow an 'insert'"
  expect refusal("insert 2 after 1\ncut 5 5\nloop a walk") == "3: 'loop' has to follow an 'insert'"
  expect refusal(
    "insert 2 after 1\nloop {each("", "a", "a w 3", "a w from", "a w at 3", "a w from 3 4")}"
  ) == "2: expected 'loop LAYER CYCLE [from FRAME]'"
  expect refusal("insert 2 after 1\nloop a w from 0") == "2: '0' isn't a number from 1 to 999999999"
  expect refusal("insert 2 after 1\nloop a w*2") == "2: 'w*2' isn't a name"
  expect refusal("insert 2 after 1\n{each("show", "loop")} a A\n{each("show", "loop")} a B")
    == "3: this insertion already has drawings for a"
}

test "each carried layer has the line that names it" {
  expect parse("insert 1 after 1\ncarry a b\nshow c C\ncarry d").edits[0].carried
    == Map<Text, Size>.of_pairs([("a", 2), ("b", 2), ("d", 4)])
  expect refusal("insert 1 after 1\ncarry a b*2") == "2: 'b*2' isn't a name"
}

test "a carry line needs an edit above it" {
  expect refusal("# Notes\ncarry a\ncut 1 1") == "2: 'carry' has to follow a 'cut' or an 'insert'"
}

test "an edit can have one bare carry, beside those that name layers" {
  change = each("cut 1 1", "insert 1 after 1")
  expect parse("{change}\ncarry a\ncarry  # the rest\n{change}\ncarry a").edits
      .map(one => one.carries_others)
    == [true, false]
  expect refusal("{change}\ncarry\ncarry a\ncarry") == "4: this edit already has a bare 'carry'"
}

test "a layer can't be named twice under one edit" {
  fill = each("show a A", "loop a walk")
  expect refusal("insert 1 after 1\ncarry a b a") == "2: this edit already carries a"
  expect refusal("insert 1 after 1\ncarry a\n{fill}") == "3: this edit already carries a"
  expect refusal("insert 1 after 1\n{fill}\ncarry a")
    == "3: this insertion already has drawings for a"
  expect refusal("insert 1 after 1\n{fill}\ninsert 1 after 1\ncarry a") == "accepted"
}

test "a length line can stand anywhere, and the edits around it keep their own lines" {
  expect parse("length 9") == EditList { target: Target { line: 1, length: 9 } }

  list = parse("cut 1 1\ncarry a\n  length 9  # the slot\ncut 3 3\ncarry b")
  expect list.target == Target { line: 3, length: 9 }
  expect list.edits.map(one => one.carried.keys()) == [["a"], ["b"]]
}

test "a length line has to be well formed, and the only one" {
  expect refusal("length {each("", "1 2", "9 frames")}") == "1: expected 'length COUNT'"
  number = each("0", "-1", "+1", "1000000000", "nine")
  expect refusal("length {number}") == "1: '{number}' isn't a number from 1 to 999999999"
  expect refusal("length 9\ncut 1 1\nlength {each(8, 9)}") == "3: line 1 already gives the length"
}

test "no line belongs to a length line, or reaches past it to an edit" {
  above = "{each("", "insert 2 after 1")}\nlength 9\n# Notes\n"
  expect refusal("{above}show a A") == "4: 'show' has to follow an 'insert'"
  expect refusal("{above}loop a walk") == "4: 'loop' has to follow an 'insert'"
  expect refusal("{above}carry {each("", "a")}")
    == "4: 'carry' has to follow a 'cut' or an 'insert'"
}

test "a huge count is read without being spelled out" {
  expect refusal("insert 999999999 after 1\nshow a A*999999998 B") == "accepted"
}

test "a damaged list is read, or refused at one of its lines" (position: u8, new_byte: u8) {
  var bytes = copy "cut 3 9\ninsert 4 before 1\nshow bird F1*2 F2".bytes
  bytes[position % bytes.size] = new_byte
  text = bytes.utf8_lossy()
  _ = parse(text) catch e { expect 1 <= e.line <= text.lines().size }
}

// A sheet's numbers and names are read in Python, and an edit list's here. These compare the two.
fn expect_same_number(word: Str) {
  sheet = "xsheet 1\nframes {max_frames}\nlock line 1 {word}"
  in_sheet: Frames? = Legacy.read(sheet).sheet.locks[0].end catch _ { none }
  in_list = parse("cut 1 {word}").edits[0].change catch _ {
    expect in_sheet is none
    return
  }

  expect in_list is :cut(cut) and cut.end == in_sheet
}

// A sheet's counts are spelled out, so a huge one is refused for its size, as the command does.
const max_cells = 10_000

fn expect_same_drawings(words: Str) {
  sheet = "xsheet 1\nframes 0\ntrack line {words}"
  var is_too_big = false
  in_sheet: List<Text>? = Legacy.read_limited(sheet, max_cells).patterns[0].drawings catch e {
    is_too_big = e.message.ends_with("(see --max-cells)")
    none
  }

  in_list = parse("insert {max_frames} after 1\nshow hero {words}").edits[0].change catch _ {
    expect in_sheet is none
    return
  }

  :insert(insertion) = in_list else panic("that isn't an insertion")
  :holds(holds) = insertion.fills["hero"].content else panic("that isn't a show line")
  expect is_too_big == (holds.sum(hold => hold.length) > max_cells)
  if is_too_big { return }
  expect holds.flat_map(hold => List.filled(hold.length, hold.drawing)) == in_sheet
}

test "a huge count is well formed in both" { expect_same_drawings("20000000000000000*200000000") }

test "a number means the same in an edit list as in a sheet" {
  digits = each("", "0", "1", "10", "999999999", "1000000000", "1_0", "1.0", "1e1", "٣", "²")
  expect_same_number("{each("", "0", "00000000", "000000000", "+", "-", "0x")}{digits}")
}

test "any character means the same in an edit list's drawings as in a sheet's" {
  for code in List.filled_by(0xa1, code => code) + [0x2028, 0x3000, 0xfeff] {
    character = Char.of(u32(code)) else panic("that isn't a character")
    for words in ["{character}", "A{character}2", "A*2{character}", "A*{character}2"] {
      expect_same_drawings(words)
    }
  }
}

table Piece | text: Str {
  letter    | "A"
  star      | "*"
  zero      | "0"
  zeros     | "00000000"
  two       | "2"
  space     | " "
  hash      | "#"
}

type Pieces = List<Piece> where it.size <= 6

test "any words mean the same in an edit list as in a sheet" (pieces: Pieces) {
  words = pieces.map(piece => piece.text).join("")
  expect_same_number(words)
  expect_same_drawings(words)
}

test "as in a sheet, ten digits, a form feed and a second byte order mark are refused" {
  expect refusal("insert 0000000001 after 5")
    == "1: '0000000001' isn't a number from 1 to 999999999"
  expect refusal("insert 2 after 1\nshow a A\x0cB") == "2: a form feed can only be in a comment"
  expect refusal("\u{feff}\u{feff}cut 1 1")
    == "1: expected 'cut', 'insert', 'length', 'show', 'loop' or 'carry'"
  expect refusal("insert 2 after 1\nshow a*2 A") == "2: 'a*2' isn't a name"
}
