import ./entries { Entry }
import ./library { Library }
import ./samples
import ./sheets { Kind }

// With so few drawings, many cues begin alike, and the tree is several levels deep.
type Drawing = a | b | c
type Drawings = List<Drawing> where 1 <= it.size <= 10
data Motif { kind: Kind, shared: u8, drawings: Drawings, is_used: Bool }

// A plain reading of NOTES.md, which tries every pattern from each of its frames.
fn first_entry_by_trial(shown: [Text], patterns: [Pattern], used: Set<Size>, only: Kind?) -> Entry {
  first_length = exposures.list(shown)[0].length()
  var best = Entry { source: :hold(shown[0]), length: first_length }
  var best_rank = (0, 0, false, 0, 0)
  for start in 0..first_length {
    for index, pattern in patterns {
      if only is some(kind) and pattern.kind != kind { continue }
      size = pattern.drawings.size
      is_track = pattern.kind == :track
      for phase in 0..if is_track { 1 } else { size } {
        var end = start
        while shown.get(end) == pattern.drawings[(phase + end - start) % size]
            and not (is_track and end - start == size) {
          end += 1
        }

        if (is_track and end - start < size) or exposures.list(shown[start..end]).size < 3 {
          continue
        }

        // Within a cycle, a tie goes to the first place where it changes drawing like this.
        last_held = (phase + first_length - 1 - start) % size
        rank = (end, -start, used.has(index), -index, -last_held)
        if rank <= best_rank { continue }
        best_rank = rank
        best = if start > 0 {
          Entry { source: :hold(shown[0]), length: start }
        } else {
          Entry { source: :pattern(index, phase), length: end }
        }
      }
    }
  }

  best
}

test "the shortlist has the cue that would win among them all" (
  stem: Drawings,
  motifs: List<Motif>,
) {
  patterns = motifs.map(motif => {
    drawings = stem.first_items(motif.shared) + motif.drawings
    Pattern { kind: motif.kind, name: "p", drawings: drawings.map(drawing => "{drawing}") }
  })

  var used = Set<Size>()
  for index, motif in motifs {
    if motif.is_used { used.add(index) }
  }

  only: Kind? = each(none, :cycle, :track)
  library = Library(patterns)
  shown = patterns.first_items(6).flat_map(pattern => pattern.drawings)
  for frame in 0..shown.size {
    expect library.first_entry(shown[frame..], used, only)
      == first_entry_by_trial(shown[frame..], patterns, used, only)
  }
}

test "cues that are alike for longer than the tree is deep are still told apart" {
  stem = samples.drawings("A B ".repeat(max_levels))
  patterns = List.filled_by(3 * max_leaf_size, at => {
    Pattern {
      kind: if at % 2 == 0 { :cycle } else { :track },
      name: "p",
      drawings: stem + ["{at}"],
    }
  })

  index = each(0..patterns.size)
  expect Library(patterns).first_entry(patterns[index].drawings, Set())
    == Entry { source: :pattern(index, 0), length: stem.size + 1 }
}
