import ./samples { all_holds, pattern, solo }

// Returns every row of this many frames that the drawings 1 to `last` can make.
fn all_rows(length: Size, last: Size) -> List<Text> {
  if length == 0 { return [""] }
  all_rows(length - 1, last).flat_map(row => List.filled_by(last, at => "{row} {at + 1}"))
}

// The hold shows what the entry would, this many frames from its start, if that's a loop.
fn fits(hold: Entry, entry: Entry, step: Int, patterns: [Pattern]) -> Bool {
  (:hold(drawing), :pattern(index, phase)) = (hold.source, entry.source) else return false
  round = patterns[index].drawings
  patterns[index].kind == :cycle and round[(phase + step).floor_mod(round.size)] == drawing
}

fn stops_short(found: Layout) -> Bool {
  chosen = found.layers[0]
  any at in 1..chosen.size {
    fits(chosen[at - 1], chosen[at], -1, found.patterns)
      or fits(chosen[at], chosen[at - 1], chosen[at - 1].length, found.patterns)
  }
}

test "no hold is left beside a loop that it fits, whether or not a track is played" {
  var named: List<Pattern> = [
    pattern(:cycle, "idle", "3 2 1"),
    pattern(:cycle, "skip", "2 4 1"),
    pattern(:cycle, "walk", "1 2 3 4"),
  ]

  named.insert(each(0, 3), pattern(:track, "count", "1 2 3"))
  expect all_rows(6, 4).first_where(row => stops_short(layout(all_holds(solo(row), named)))) == none
}
