import ./edits { Cut, Fill, Hold, Side }
import ./samples { all_holds, drawings, layer, pattern, solo }
import ./sheets { Frames, max_frames }

fn cut(start: Frames, end: Frames, line: Size = 1) -> Edit {
  Edit { line, change: :cut(Cut { start, end }) }
}

// Each fill is a layer's name and its drawings.
fn insert(length: Frames, side: Side, frame: Frames, fills: [(Str, Str)] = []) -> Edit {
  by_layer = Map.of(fills, ((name, words)) => {
    (
      "{name}",
      Fill {
        line: 10,
        content: :holds(drawings(words).map(drawing => Hold { drawing, length: 1 })),
      },
    )
  })

  Edit { line: 9, change: :insert(Insertion { length, side, frame, fills: by_layer }) }
}

fn edited(sheet: Sheet, edits: [Edit]) -> Sheet { apply(all_holds(sheet), edits).document.sheet }

const hello = Lock { name: "hello", start: 2, end: 5 }

fn dialogue() -> Sheet { Sheet { ..solo("A B H E O C D"), locks: [hello] } }

test "every layer loses the same frames, and a walk keeps its phase" {
  layers = [layer("hero", "W1 W2 W3 W1 W2 W3 W1"), layer("park", "P P P Q Q Q Q")]
  after = edited(Sheet { length: 7, layers, locks: [] }, [cut(1, 2), cut(3, 5)])
  expect after.layers == [layer("hero", "W1 W3 W3 W1"), layer("park", "P P Q Q")]
}

test "everything can be cut" { expect edited(dialogue(), [cut(0, 7)]) == solo("") }

test "a lock moves with its frames, when cuts come right up to it" {
  expect edited(dialogue(), [cut(1, 2), cut(5, 6)])
    == Sheet { ..solo("A H E O D"), locks: [Lock { name: "hello", start: 1, end: 4 }] }
}

test "a cut into a locked line is refused, and a cut of the whole line isn't" {
  (start, end) = each((1, 3), (2, 3), (3, 4), (4, 5), (4, 7), (2, 4))
  expect edited(dialogue(), [cut(start, end)]) fails :splits_dialogue(1, Lock { name: "hello", .. })
  expect edited(dialogue(), [cut(2, 5)]) == solo("A B C D")
}

test "two cuts can't take a locked line between them" {
  expect edited(dialogue(), [cut(2, 3), cut(3, 5)]) fails :splits_dialogue(_, _)
}

test "cuts can touch, but can't overlap or pass the end" {
  expect edited(solo("A B C"), [cut(0, 1), cut(1, 2)]) == solo("C")
  expect edited(solo("A B C"), [cut(0, 2), cut(1, 3, line: 2)]) fails :overlaps(2, 1)
  expect edited(solo("A B C"), [cut(2, 4)]) fails :past_the_end(1)
}

test "inserted frames hold still, unless a layer has a fill" {
  layers = [layer("hero", "W1 W2 W3"), layer("bird", "- - -")]
  edits = [insert(1, :before, 0), insert(3, :after, 1, [("bird", "F1 F2")])]
  expect edited(Sheet { length: 3, layers, locks: [] }, edits).layers
    == [layer("hero", "W1 W1 W2 W2 W2 W2 W3"), layer("bird", "- - - F1 F2 F1 -")]
}

test "insertions at one place stay beside their frames, and in their order" {
  edits = [insert(1, :before, 1), insert(1, :after, 0), insert(1, :after, 0, [("hero", "X")])]
  expect edited(solo("A B"), edits) == solo("A A X B B")
}

test "an insertion can be beside a locked line, but not inside it" {
  expect edited(dialogue(), [insert(2, :before, 2), insert(1, :after, 4)])
    == Sheet { ..solo("A B H H H E O O C D"), locks: [Lock { name: "hello", start: 4, end: 7 }] }
  inside = each(insert(1, :after, 2), insert(1, :before, 4))
  expect edited(dialogue(), [inside]) fails :splits_dialogue(9, Lock { name: "hello", .. })
}

test "an insertion needs a frame that's kept, layers that exist, and room" {
  expect edited(solo("A B"), [insert(1, :before, 2)]) fails :past_the_end(9)
  expect edited(solo("A B"), [cut(0, 1), insert(1, :after, 0)]) fails :beside_a_cut_frame(9, 1)
  expect edited(solo("A B"), [insert(1, :after, 0, [("cat", "C")])]) fails :no_such_layer(10, "cat")
  expect edited(solo("A B"), [insert(max_frames - 1, :after, 0)]) fails :too_long
}

const walking = Link { pattern: 0, phase: 1, start: 0, end: 5 }
const greeting = Link { pattern: 1, phase: 0, start: 5, end: 8 }

fn links_after(edits: [Edit]) -> List<Link> {
  document = Document {
    sheet: solo("W2 W3 W1 W2 W3 H E O"),
    patterns: [pattern(:cycle, "walk", "W1 W2 W3"), pattern(:track, "hello", "H E O")],
    notations: [Notation { links: [walking, greeting] }],
  }

  apply(document, edits).document.notations[0].links
}

test "each piece of a loop keeps its place in the cycle, and inserted frames aren't linked" {
  expect links_after([cut(1, 2), insert(2, :after, 3), cut(5, 8)]) == [
    Link { ..walking, end: 1 },
    Link { ..walking, phase: 3, start: 1, end: 3 },
    Link { ..walking, phase: 5, start: 5, end: 6 },
  ]
}

test "a play moves with its frames, when edits come right up to it" {
  expect links_after([cut(0, 5), insert(1, :before, 5), insert(1, :after, 7)])
    == [Link { ..greeting, start: 1, end: 4 }]
}

test "a play that an edit splits is no longer linked" {
  inside = each(cut(5, 6), cut(6, 7), cut(7, 8), insert(1, :after, 5), insert(1, :before, 7))
  expect links_after([inside]) == [walking]
}

// What the director wants done at one frame, and the lock that begins there.
type Short = Int where 0 <= it <= 3
type Note = keep | cut(Short) | insert(Short, Side)
data Mark { note: Note, locked: Short }

test "edits in any order match a model that goes frame by frame" (marks: List<Mark>) {
  var edits = List<Edit>(), locks = List<Lock>(), expected = List<Size>(), cut_until = 0
  for frame, mark in marks {
    if mark.locked == 3 and frame + 3 <= marks.size {
      locks.push(Lock { name: "line{frame}", start: frame, end: frame + 3 })
    }

    if frame < cut_until { continue }
    match mark.note {
      :keep => expected.push(frame)
      :cut(more) => {
        cut_until = min(frame + 1 + more, marks.size)
        edits.push(cut(frame, cut_until))
      }
      :insert(more, side) => {
        edits.push(insert(1 + more, side, frame))
        expected.grow_by(2 + more, frame)
      }
    }
  }

  // Each drawing is named for its frame. A line is split if an edit begins or ends inside it.
  numbered = solo(List.filled_by(marks.size, frame => "{frame}").join(" "))
  seams = edits.flat_map(each => match each.change {
    :cut(cut) => [Int(cut.start), Int(cut.end)]
    :insert(insertion) =>
      List.filled(2, insertion.frame + if insertion.side == :after { 1 } else { 0 })
  })

  listed = edits.reversed()
  whole = locks.filter(lock => not seams.has(lock.start + 1) and not seams.has(lock.start + 2))
  if whole != locks {
    expect edited(Sheet { ..numbered, locks }, listed) fails :splits_dialogue(_, _)
  }

  after = edited(Sheet { ..numbered, locks: whole }, listed)
  shown = after.layers[0].drawings
  expect shown == expected.map(frame => "{frame}")
  kept = whole.filter(lock => expected.has(lock.start))
  expect after.locks.map(lock => (lock.name, shown[lock.start..lock.end].join(" ")))
    == kept.map(lock => (lock.name, "{lock.start} {lock.start + 1} {lock.start + 2}"))
}
