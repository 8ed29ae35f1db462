import ./samples { drawings }

fn chosen(words: Str) -> List<(Size, Size, Size)> {
  worth_naming(exposures.list(drawings(words)), _ => true)
    .map(found => (found.start, found.end, found.period))
}

test "a repeat has to go round twice, with the same timing, and save space" {
  expect chosen("") == []
  expect chosen("X A B C A B C A Y") == [(1, 8, 3)]
  expect chosen("A B C D A B C") == []
  expect chosen("A B C A B B C") == []
  expect chosen("A B A B") == []
}

test "of two nested repeats, the one that's shorter to write wins" {
  expect chosen("A B A B C ".repeat(10)) == [(0, 50, 5)]
  expect chosen("{"A B ".repeat(20)}C ".repeat(2)) == [(0, 40, 2), (41, 81, 2)]
}

test "two repeats that share exposures are both kept" {
  expect chosen("A B C A B C A B C D B C D B C D") == [(0, 7, 3), (7, 16, 3)]
}

type Drawing = a | b | c

test "every repeat is found, as by trying each start and period" (shown: List<Drawing>) {
  parts = exposures.list(shown.map(drawing => "{drawing}"))
  words = parts.map(part => "{part.drawing}{part.length()}")
  var expected = Map<(Size, Size), Size>()
  for period in 1..words.size {
    for start in 0..words.size - period {
      if start > 0 and words[start - 1] == words[start - 1 + period] { continue }
      var end = start + period
      while end < words.size and words[end] == words[end - period] { end += 1 }
      if end - start >= 2 * period { _ = expected.get_or_insert((start, end), period) }
    }
  }

  expect Map.of(all_repeats(parts), found => ((found.start, found.end), found.period)) == expected
}
