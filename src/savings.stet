// Tries proposed patterns out on a sheet, to see which of them save space.
import ./entry_rules { are_true_of }
import ./exposures
import ./held_frames { Held }
import ./library { Library }
import ./repeats
import ./sheets { Document, Notation, Pattern }

// The patterns that save space, and the holds that they leave in each layer.
pub data Weeded { kept: List<Pattern>, held: List<Held> }

// The library has just the sheet's own patterns.
pub fn weed_out(
  take proposed: List<Pattern>,
  document: Document,
  notations: [Notation],
  own: Library,
) -> Weeded {
  proved require are_true_of(notations, document)

  var kept = proposed
  loop {
    (usages, held) = try_out(kept, document, notations, own)

    // A track isn't judged while a cycle that's being dropped has some of the frames.
    in_the_way = usages.filter(usage => usage.count > 0 and not usage.saves_space())
    spares_tracks = in_the_way.any(usage => usage.pattern.kind == :cycle)
    kept = usages
      .filter(usage => usage.saves_space() or (spares_tracks and usage.pattern.kind == :track))
      .map(usage => usage.pattern)
    if in_the_way.is_empty() { return Weeded { kept, held } }
  }
}

// How many entries use a pattern, and how many more they'd take with just the sheet's own.
data Usage { pattern: Pattern, count: Int = 0, entries_saved: Int = 0 }

fn Usage.saves_space(self) -> Bool {
  match @pattern.kind {
    :cycle => repeats.pays_for_itself(exposures.list(@pattern.drawings).size, @entries_saved)
    :track => @count >= 2  // A track only saves space if it's shared.
  }
}

// Lays the layers out with all the proposed patterns. Returns their usages, and each layer's holds.
fn try_out(
  proposed: [Pattern],
  document: Document,
  notations: [Notation],
  own: Library,
) -> (List<Usage>, List<Held>) {
  proved require are_true_of(notations, document)

  library = Library(document.patterns + proposed)
  var usages = proposed.map(pattern => Usage { pattern }), held = List<Held>()
  for at, layer in document.sheet.layers {
    chosen = library.entries_for(layer.drawings, notations[at])
    var start = 0
    for entry in chosen {
      if entry.source is :pattern(index, _) and index >= own.patterns.size {
        edit usage = usages[index - own.patterns.size]
        usage.count += 1
        usage.entries_saved += own.entries_for(layer.drawings[start..start + entry.length]).size - 1
      }

      start += entry.length
    }

    held.push(held_frames.left_by(chosen))
  }

  (usages, held)
}
