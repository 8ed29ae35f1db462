// Finds patterns that a sheet shows but doesn't name, as when the old writer has spelled them out.
import ./entries { Library }
import ./exposures { Exposure }
import ./repeats
import ./sheets { Document, Kind, Layer, Pattern, Sheet }

// Returns the document's own patterns, and then the new ones that its layers would use.
pub fn library_for(document: Document) -> Library {
  named = Library(document.patterns)
  found = new_cycles(document.sheet, named) + new_tracks(document.sheet)
  uses = use_counts(document.sheet, Library(document.patterns + found))

  var patterns = document.patterns, names = Set.of(patterns.map(pattern => pattern.name))
  var last_numbers = Map<Text, Int>()
  for index, pattern in found {
    if uses[document.patterns.size + index] < fewest_uses(pattern.kind) { continue }

    // A new pattern is numbered after the place where it was found, as in hero.1.
    edit number = last_numbers.get_or_insert(pattern.name, 0)
    number += 1
    while names.has("{pattern.name}.{number}") { number += 1 }
    name = "{pattern.name}.{number}"
    names.add(name)
    patterns.push(Pattern { ..pattern, name })
  }

  Library(patterns)
}

// A track only saves space if it's shared.
table fewest_uses(kind: Kind) -> Int {
  :cycle => 1
  :track => 2
}

fn use_counts(sheet: Sheet, library: Library) -> List<Int> {
  var counts = List.filled(library.patterns.size, 0)
  for layer in sheet.layers {
    for entry in library.entries_for(layer.drawings) {
      if entry.source is :pattern(index, _) { counts[index] += 1 }
    }
  }

  counts
}

// The locks show where lines of dialogue are. What's shown for the whole of one may be a mouth
// track if it's shown again, on another layer or for another line.
fn new_tracks(sheet: Sheet) -> List<Pattern> {
  var tracks = List<Pattern>(), sightings = Map<List<Text>, (Text, Int)>()
  for lock in sheet.locks {
    for layer in sheet.layers {
      drawings = layer.drawings[lock.start..lock.end]
      if exposures.list(drawings).size < 3 { continue }
      sightings.get_or_insert(drawings, (lock.name, 0)).1 += 1
    }
  }

  for drawings, (name, count) in sightings {
    if count > 1 { tracks.push(Pattern { kind: :track, name, drawings }) }
  }

  tracks
}

fn new_cycles(sheet: Sheet, named: Library) -> List<Pattern> {
  var cycles = List<Pattern>(), seen = Set<List<Text>>()
  for layer in sheet.layers {
    for (start, end) in stretches_between_tracks(layer, named) {
      parts = exposures.list(layer.drawings[start..end])
      for repeat in repeats.worth_naming(parts) {
        drawings = cycle_drawings(parts[repeat.start..repeat.start + repeat.period])
        if seen.has(drawings) { continue }
        seen.add(drawings)
        cycles.push(Pattern { kind: :cycle, name: layer.name, drawings })
      }
    }
  }

  cycles
}

// A line that's spoken again and again has to stay a shared track, and not become a cycle.
fn stretches_between_tracks(layer: Layer, named: Library) -> List<(Size, Size)> {
  var stretches = List<(Size, Size)>(), start = 0, frame = 0
  for entry in named.entries_for(layer.drawings) {
    if entry.source is :pattern(index, _) and named.patterns[index].kind == :track {
      stretches.push((start, frame))
      start = frame + entry.length
    }

    frame += entry.length
  }

  stretches.push((start, frame))
  stretches
}

// A cycle begins wherever makes its drawings sort first. So a walk begins with W1, and is the same
// cycle at whichever phase a layer joins it.
fn cycle_drawings(round: [Exposure]) -> List<Text> {
  first = least_rotation(round.map(part => (part.drawing, part.length())))
  (round[first..] + round[..first]).flat_map(part => List.filled(part.length(), part.drawing))
}

// Compares two starts at a time. Where one loses, so does each start in the stretch that matched.
fn least_rotation(items: [(Text, Size)]) -> Size {
  size = items.size
  var best = 0, rival = 1, matched = 0
  while rival < size and matched < size {
    ours = items[(best + matched) % size]
    theirs = items[(rival + matched) % size]
    if ours == theirs {
      matched += 1
      continue
    }

    if ours < theirs {
      rival += matched + 1
    } else {
      best = max(rival, best + matched + 1)
      rival = best + 1
    }

    matched = 0
  }

  best
}

test "the least rotation sorts no later than any other" (bits: List<Bool>) {
  items: List<(Text, Size)> = bits.map(bit => ("{bit}", 1))
  best = least_rotation(items)
  for start in 0..items.size {
    expect items[best..] + items[..best] <= items[start..] + items[..start]
  }
}
