import ./sheets { Link }

fn spans_outside(ranges: [(Size, Size)], length: Size) -> List<(Size, Size)> {
  links = ranges.map(((start, end)) => Link { pattern: 0, phase: 0, start, end })
  outside_links(Notation { links }, length).spans().map(span => (span.start, span.end))
}

test "the holds of a notation are the stretches between its links" {
  expect spans_outside([], 0) == []
  expect spans_outside([], 3) == [(0, 3)]
  expect spans_outside([(0, 1), (1, 3)], 3) == []
  expect spans_outside([(1, 2), (2, 3), (5, 6)], 7) == [(0, 1), (3, 5), (6, 7)]
}

test "holds that are side by side are one stretch" {
  held = left_by([
    Entry { source: :pattern(0, 0), length: 2 },
    Entry { source: :hold("A"), length: 1 },
    Entry { source: :hold("B"), length: 2 },
  ])

  expect held.spans() == [Span { start: 2, end: 5 }]
  expect held.has_any(1, 3) and not held.has_any(0, 2)
  expect held.has_all(2, 5) and not held.has_all(1, 5)
}
