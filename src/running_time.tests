import ./carry_warnings { Ending }
import ./samples { all_holds, layer, pattern, solo }
import ./sheets { Lock }

fn fit_document(take document: Document, length: Frames, max_cells: Size = 100) -> Edited {
  fit(Edited { document, one_offs: [], endings: [] }, Target { line: 7, length }, max_cells)
}

fn fitted(sheet: Sheet, length: Frames, max_cells: Size = 100) -> Sheet {
  fit_document(all_holds(sheet), length, max_cells).document.sheet
}

fn pair() -> Sheet {
  Sheet { length: 3, layers: [layer("hero", "W1 W2 W3"), layer("park", "P P Q")], locks: [] }
}

test "every layer loses its last frames, or holds its last drawing" {
  expect fitted(pair(), 1).layers == [layer("hero", "W1"), layer("park", "P")]
  expect fitted(pair(), 3) == pair()
  expect fitted(pair(), 5).layers == [layer("hero", "W1 W2 W3 W3 W3"), layer("park", "P P Q Q Q")]
}

test "a sheet needs a frame to hold, but no layer" {
  expect fitted(solo(""), 1) fails :nothing_to_hold(7)
  expect fitted(Sheet { length: 0, layers: [], locks: [] }, 1) fails :nothing_to_hold(7)
  expect fitted(Sheet { length: 1, layers: [], locks: [] }, 999).length == 999
}

test "the layers may have just as many cells as the limit" {
  expect fitted(pair(), 5, max_cells: 10).length == 5
  expect fitted(pair(), 5, max_cells: 9) fails :too_big(9)
}

const hello = Lock { name: "hello", start: 1, end: 4 }

test "a locked line is dropped whole or kept as it is, and never split" {
  dialogue = Sheet { ..solo("A H E O"), locks: [hello] }
  expect fitted(dialogue, 1) == solo("A")
  expect fitted(dialogue, each(2, 3)) fails :ends_in_dialogue(7, Lock { name: "hello", .. })
  expect fitted(dialogue, each(4, 5)).locks == [hello]
}

const walking = Link { pattern: 0, phase: 1, start: 0, end: 3 }
const greeting = Link { pattern: 1, phase: 0, start: 3, end: 6 }
const leaving = Link { pattern: 0, phase: 0, start: 6, end: 8 }

fn notation_at(length: Frames) -> Notation {
  document = Document {
    sheet: solo("W2 W1 W2 H E O W1 W2"),
    patterns: [pattern(:cycle, "walk", "W1 W2"), pattern(:track, "hello", "H E O")],
    notations: [Notation { links: [walking, greeting, leaving], used: Set.of([0, 1]) }],
  }

  fit_document(document, length).document.notations[0]
}

test "what's left of a loop stays linked, but not a split play or an added frame" {
  expect notation_at(1).links == [Link { ..walking, end: 1 }]
  expect notation_at(each(3, 4, 5)).links == [walking]
  expect notation_at(6).links == [walking, greeting]
  expect notation_at(each(8, 9)).links == [walking, greeting, leaving]
}

test "a layer still counts as using a track that's dropped" { expect notation_at(1).used.has(1) }

test "a last pose is left out just if its frame is dropped" {
  ending = Ending { layer: "hero", cycle: "walk", frame: 1, drawing: "W2", old_drawing: "W1" }
  edited = Edited { document: all_holds(pair()), one_offs: [], endings: [ending] }
  expect fit(edited, Target { line: 1, length: 1 }).endings == []
  expect fit(edited, Target { line: 1, length: each(2, 3, 4) }).endings == [ending]
}
