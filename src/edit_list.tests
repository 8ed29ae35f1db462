test "frames are counted from 1, and a cut includes its last" {
  list =
    parse("\u{feff}# notes\r\ncut 3 3\r\n\r\ninsert 4 before 1  # a pause\n\tshow bird F1*2 F2")
  fills = Map<Text, Fill>.of_pairs([("bird", Fill { drawings: ["F1", "F1", "F2"] })])
  expect list == [
    Edit { line: 2, change: :cut(Cut { start: 2, end: 3 }) },
    Edit { line: 4, change: :insert(Insertion { length: 4, side: :before, frame: 0, fills }) },
  ]
  expect parse("") == []
}

fn refusal(text: Str) -> Text {
  _ = parse(text) catch e { return "{e.line}: {e.message}" }
  "accepted"
}

test "a mistake is reported with its line" {
  expect refusal("\ntrim 1 2") == "2: expected 'cut', 'insert' or 'show'"
  expect refusal("cut 1") == "1: expected 'cut FIRST LAST'"
  expect refusal("cut 2 1") == "1: the cut ends before it begins"
  number = each("0", "-1", "1000000000", "99999999999999999999999")
  expect refusal("cut {number} 1") == "1: '{number}' isn't a number from 1 to 999999999"
  expect refusal("insert 1 at 1")
    == "1: expected 'insert COUNT after FRAME' or 'insert COUNT before FRAME'"
}

test "a fill has to belong to an insertion, and fit in it" {
  expect refusal("show a A") == "1: 'show' has to follow an 'insert'"
  expect refusal("insert 2 after 1\ncut 5 5\nshow a A") == "3: 'show' has to follow an 'insert'"
  expect refusal("insert 2 after 1\nshow a") == "2: expected 'show LAYER DRAWING[*COUNT]...'"
  expect refusal("insert 2 after 1\nshow a *2") == "2: '' isn't a name"
  expect refusal("insert 2 after 1\nshow a A\x01") == "2: 'A\x01' isn't a name"
  expect refusal("insert 2 after 1\nshow a A B*2")
    == "2: the drawings take more frames than are inserted"
  expect refusal("insert 2 after 1\nshow a A\nshow a B")
    == "3: this insertion already has drawings for a"
}

test "a damaged list is read, or refused at one of its lines" (position: u8, new_byte: u8) {
  var bytes = copy "cut 3 9\ninsert 4 before 1\nshow bird F1*2 F2".bytes
  bytes[position % bytes.size] = new_byte
  text = bytes.utf8_lossy()
  _ = parse(text) catch e { expect 1 <= e.line <= text.lines().size }
}
