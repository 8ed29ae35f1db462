// Finds patterns that a sheet shows but doesn't name, as when the old writer has spelled them out.
import ./entries { Entry }
import ./entry_rules { adds_links_only_at_tracks, are_true_of, keeps, spells, takes_every_loop }
import ./exposures
import ./held_frames { Held }
import ./library { Library }
import ./named_tracks
import ./new_cycles
import ./new_tracks
import ./repeats
import ./sheets { Document, Link, Notation, Pattern }

// The document's own patterns and then the new ones, with the entries of each layer.
pub data Layout { patterns: List<Pattern>, layers: List<List<Entry>> }

pub fn layout(document: Document) -> Layout {
  // However the patterns were chosen, each layer's entries show exactly its drawings.
  claim result.layers.size == document.sheet.layers.size
  claim every at, layer in document.sheet.layers {
    spells(result.layers[at], result.patterns, layer.drawings, document.sheet.length)
  }

  // Every named cycle and track is kept as it is, even an unused one.
  claim document.patterns.is_prefix_of(result.patterns)

  // No frame of the animator's loops and plays comes out under another name, or as a hold.
  claim every at, notation in document.notations {
    every link in notation.links {
      keeps(result.layers[at], result.patterns, link, document.sheet.length)
    }
  }

  // A walk isn't spelled out as holds. Only a link or the start of a named track can keep a loop
  // out.
  claim every at, layer in document.sheet.layers {
    any links: List<Link> {
      adds_links_only_at_tracks(links, document.notations[at], document.patterns, layer.drawings)
        and takes_every_loop(
          result.layers[at],
          result.patterns,
          layer.drawings,
          links,
          document.sheet.length,
        )
    }
  }

  named = Library(document.patterns)
  layers = document.sheet.layers
  notations = List.filled_by(
    layers.size,
    at => named_tracks.with_winners(layers[at], document.notations[at], named),
  )
  library = Library(with_new(document.patterns, useful_patterns(document, notations, named)))
  entries =
    List.filled_by(layers.size, at => library.entries_for(layers[at].drawings, notations[at]))
  Layout { patterns: library.patterns, layers: entries }
}

// Returns the new patterns that save space. One that's turned down may have stood in another's way,
// as when a whole scene repeats, so this goes on to look at what's still in holds.
fn useful_patterns(document: Document, notations: [Notation], own: Library) -> List<Pattern> {
  proved require are_true_of(notations, document)

  sheet = document.sheet
  tracks = new_tracks.propose(document)
  unlinked = notations.map(notation => held_frames.outside_links(notation, sheet.length))
  var found = new_cycles.propose(sheet, unlinked, unlinked) + tracks.map(each => each.track)
  var retried = Set<Pattern>()
  loop {
    held = weed_out(edit found, document, notations, own)

    // Tracks go first, so that no cycle gets in their way again.
    var missed = new_tracks.playable(tracks.filter(each => not retried.has(each.track)), held)
    if missed.is_empty() {
      missed = new_cycles.propose(sheet, unlinked, held).filter(cycle => not retried.has(cycle))
    }

    if missed.is_empty() { return found }
    retried.extend(missed)
    found = (found + missed).sorted_by(pattern => pattern.kind == :track)
  }
}

// Drops the patterns that don't save space, and returns the holds that the rest leave in each
// layer.
fn weed_out(
  edit found: List<Pattern>,
  document: Document,
  notations: [Notation],
  own: Library,
) -> List<Held> {
  proved require are_true_of(notations, document)

  loop {
    (usages, held) = try_out(found, document, notations, own)

    // A track isn't judged while a cycle that's being dropped has some of the frames.
    in_the_way = usages.filter(usage => usage.count > 0 and not usage.saves_space())
    spares_tracks = in_the_way.any(usage => usage.pattern.kind == :cycle)
    found = usages
      .filter(usage => usage.saves_space() or (spares_tracks and usage.pattern.kind == :track))
      .map(usage => usage.pattern)
    if in_the_way.is_empty() { return held }
  }
}

// Returns the sheet's own patterns, and then the new ones under names that are free.
fn with_new(own: [Pattern], found: [Pattern]) -> List<Pattern> {
  var patterns = copy own, names = Set.of(own.map(pattern => pattern.name))
  var last_numbers = Map<Text, Int>()
  for pattern in found {
    // A new pattern is numbered after the place where it was found, as in hero.1.
    edit number = last_numbers.get_or_insert(pattern.name, 0)
    number += 1
    while names.has("{pattern.name}.{number}") { number += 1 }
    name = "{pattern.name}.{number}"
    names.add(name)
    patterns.push(Pattern { ..pattern, name })
  }

  patterns
}

// How many entries use a pattern, and how many more lines they'd take with just the sheet's own.
data Usage { pattern: Pattern, count: Int = 0, lines_saved: Int = 0 }

fn Usage.saves_space(self) -> Bool {
  match @pattern.kind {
    :cycle => repeats.pays_for_itself(exposures.list(@pattern.drawings).size, @lines_saved)
    :track => @count >= 2  // A track only saves space if it's shared.
  }
}

// Lays the layers out with all the found patterns. Returns their usages, and each layer's holds.
fn try_out(
  found: [Pattern],
  document: Document,
  notations: [Notation],
  own: Library,
) -> (List<Usage>, List<Held>) {
  proved require are_true_of(notations, document)

  library = Library(document.patterns + found)
  var usages = found.map(pattern => Usage { pattern }), held = List<Held>()
  for at, layer in document.sheet.layers {
    chosen = library.entries_for(layer.drawings, notations[at])
    var start = 0
    for entry in chosen {
      if entry.source is :pattern(index, _) and index >= own.patterns.size {
        edit usage = usages[index - own.patterns.size]
        usage.count += 1
        usage.lines_saved += own.entries_for(layer.drawings[start..start + entry.length]).size - 1
      }

      start += entry.length
    }

    held.push(held_frames.left_by(chosen))
  }

  (usages, held)
}
