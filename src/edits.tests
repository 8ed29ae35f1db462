import ./samples { layer, solo }

fn cut(start: Frames, end: Frames, line: Size = 1) -> Edit { Edit { line, start, end } }

const hello = Lock { name: "hello", start: 2, end: 5 }

fn dialogue() -> Sheet { Sheet { ..solo("A B H E O C D"), locks: [hello] } }

test "every layer loses the same frames, and a walk keeps its phase" {
  layers = [layer("hero", "W1 W2 W3 W1 W2 W3 W1"), layer("park", "P P P Q Q Q Q")]
  after = apply(Sheet { length: 7, layers, locks: [] }, [cut(1, 2), cut(3, 5)])
  expect after.layers == [layer("hero", "W1 W3 W3 W1"), layer("park", "P P Q Q")]
}

test "everything can be cut" { expect apply(dialogue(), [cut(0, 7)]) == solo("") }

test "a lock moves with its frames, when cuts come right up to it" {
  expect apply(dialogue(), [cut(1, 2), cut(5, 6)])
    == Sheet { ..solo("A H E O D"), locks: [Lock { name: "hello", start: 1, end: 4 }] }
}

test "a cut into a locked line is refused, and a cut of the whole line isn't" {
  (start, end) = each((1, 3), (2, 3), (3, 4), (4, 5), (4, 7), (2, 4))
  expect apply(dialogue(), [cut(start, end)]) fails :splits_dialogue(1, Lock { name: "hello", .. })
  expect apply(dialogue(), [cut(2, 5)]) == solo("A B C D")
}

test "cuts can touch, but can't overlap or pass the end" {
  expect apply(solo("A B C"), [cut(0, 1), cut(1, 2)]) == solo("C")
  expect apply(solo("A B C"), [cut(0, 2), cut(1, 3, line: 2)]) fails :overlaps(2, 1)
  expect apply(solo("A B C"), [cut(2, 4)]) fails :past_the_end(1)
}
