// Lays a sheet out with its own patterns, and with any that it shows but doesn't name, as when the
// old writer has spelled them out.
import ./entries { Entry }
import ./entry_rules { adds_links_only_at_tracks, are_true_of, keeps, spells, takes_every_loop }
import ./held_frames
import ./library { Library }
import ./named_tracks
import ./new_cycles
import ./new_tracks
import ./savings { Weeded }
import ./sheets { Document, Link, Notation, Pattern }

// The document's own patterns and then the new ones, with the entries of each layer.
pub data Layout { patterns: List<Pattern>, layers: List<List<Entry>> }

pub fn layout(document: Document) -> Layout {
  // However the patterns were chosen, each layer's entries show exactly its drawings.
  claim result.layers.size == document.sheet.layers.size
  claim every at, layer in document.sheet.layers {
    spells(result.layers[at], result.patterns, layer.drawings, document.sheet.length)
  }

  // Every named cycle and track is kept as it is, even an unused one.
  claim document.patterns.is_prefix_of(result.patterns)

  // No frame of the animator's loops and plays comes out under another name, or as a hold.
  claim every at, notation in document.notations {
    every link in notation.links {
      keeps(result.layers[at], result.patterns, link, document.sheet.length)
    }
  }

  // A walk isn't spelled out as holds. Only a link or the start of a named track can keep a loop
  // out.
  claim every at, layer in document.sheet.layers {
    any links: List<Link> {
      adds_links_only_at_tracks(links, document.notations[at], document.patterns, layer.drawings)
        and takes_every_loop(
          result.layers[at],
          result.patterns,
          layer.drawings,
          links,
          document.sheet.length,
        )
    }
  }

  own = Library(document.patterns)
  layers = document.sheet.layers
  notations = List.filled_by(
    layers.size,
    at => named_tracks.with_winners(layers[at], document.notations[at], own),
  )
  library = Library(with_new(document.patterns, useful_patterns(document, notations, own)))
  entries =
    List.filled_by(layers.size, at => library.entries_for(layers[at].drawings, notations[at]))
  Layout { patterns: library.patterns, layers: entries }
}

// Returns the new patterns that save space. One that's turned down may have stood in another's way,
// as when a whole scene repeats, so this goes on to look at what's still in holds.
fn useful_patterns(document: Document, notations: [Notation], own: Library) -> List<Pattern> {
  proved require are_true_of(notations, document)

  sheet = document.sheet
  tracks = new_tracks.propose(document)
  unlinked = notations.map(notation => held_frames.outside_links(notation, sheet.length))
  var proposed = new_cycles.propose(sheet, unlinked, unlinked) + tracks.map(each => each.track)
  var retried = Set<Pattern>()
  loop {
    Weeded { kept, held } = savings.weed_out(proposed, document, notations, own)

    // Tracks go first, so that no cycle gets in their way again.
    var missed = new_tracks.playable(tracks.filter(each => not retried.has(each.track)), held)
    if missed.is_empty() {
      missed = new_cycles.propose(sheet, unlinked, held).filter(cycle => not retried.has(cycle))
    }

    if missed.is_empty() { return kept }
    retried.extend(missed)
    proposed = (kept + missed).sorted_by(pattern => pattern.kind == :track)
  }
}

// Returns the sheet's own patterns, and then the new ones under names that are free.
fn with_new(own: [Pattern], found: [Pattern]) -> List<Pattern> {
  var patterns = copy own, names = Set.of(own.map(pattern => pattern.name))
  var last_numbers = Map<Text, Int>()
  for pattern in found {
    // A new pattern is numbered after the place where it was found, as in hero.1.
    edit number = last_numbers.get_or_insert(pattern.name, 0)
    number += 1
    while names.has("{pattern.name}.{number}") { number += 1 }
    name = "{pattern.name}.{number}"
    names.add(name)
    patterns.push(Pattern { ..pattern, name })
  }

  patterns
}
