// Proposes cycles that a sheet doesn't name. Each has its layer's name for now.
import ./exposures { Exposure }
import ./held_frames { Held }
import ./repeats
import ./sheets { Pattern, Sheet }

// Looks for repeats in each layer's unlinked frames. One is only worth as much as it would save of
// those that are still held, but may reach into a loop beside them.
pub fn propose(sheet: Sheet, unlinked: [Held], still_held: [Held]) -> List<Pattern> {
  var cycles = List<Pattern>(), seen = Set<List<Text>>()
  for at, layer in sheet.layers {
    for span in unlinked[at].spans() {
      parts = exposures.list(layer.drawings[span.start..span.end])
      chosen = repeats.worth_naming(parts, part => {
        still_held[at].has_any(span.start + part.start, span.start + part.end)
      })

      for repeat in chosen {
        drawings = cycle_drawings(parts[repeat.start..repeat.start + repeat.period])
        if seen.has(drawings) { continue }
        seen.add(drawings)
        cycles.push(Pattern { kind: :cycle, name: layer.name, drawings })
      }
    }
  }

  cycles
}

// A cycle begins wherever makes its drawings sort first. So a walk begins with W1, and is the same
// cycle at whichever phase a layer joins it.
fn cycle_drawings(round: [Exposure]) -> List<Text> {
  first = least_rotation(round.map(part => (part.drawing, part.length())))
  (round[first..] + round[..first]).flat_map(part => List.filled(part.length(), part.drawing))
}

// Compares two starts at a time. Where one loses, so does each start in the stretch that matched.
fn least_rotation(items: [(Text, Size)]) -> Size {
  size = items.size
  var best = 0, rival = 1, matched = 0
  while rival < size and matched < size {
    ours = items[(best + matched) % size]
    theirs = items[(rival + matched) % size]
    if ours == theirs {
      matched += 1
      continue
    }

    if ours < theirs {
      rival += matched + 1
    } else {
      best = max(rival, best + matched + 1)
      rival = best + 1
    }

    matched = 0
  }

  best
}

test "the least rotation sorts no later than any other" (bits: List<Bool>) {
  items: List<(Text, Size)> = bits.map(bit => ("{bit}", 1))
  best = least_rotation(items)
  for start in 0..items.size {
    expect items[best..] + items[..best] <= items[start..] + items[..start]
  }
}
