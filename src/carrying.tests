import ./samples { pattern }

fn link(pattern: Size, phase: Size, start: Size, end: Size) -> Link {
  Link { pattern, phase, start, end }
}

test "loops are one run only if they're of one cycle, side by side and in step" {
  patterns = [
    pattern(:cycle, "walk", "1 2 3"),
    pattern(:cycle, "trot", "1 2 3"),
    pattern(:track, "hi", "H"),
  ]
  apart = [link(0, 1, 9, 10), link(1, 2, 10, 11), link(1, 0, 12, 13)]
  links: List<Link> = [link(0, 1, 0, 4), link(0, 2, 4, 5), link(0, 0, 5, 9)]
  expect runs_of(Notation { links: links + [link(0, 0, 9, 10)] }, patterns).links
    == [link(0, 1, 0, 9), link(0, 0, 9, 10)]
  expect runs_of(
    Notation { links: [link(2, 0, 0, 1), apart[0], apart[1], apart[2]] },
    patterns,
  ).links == apart
}
