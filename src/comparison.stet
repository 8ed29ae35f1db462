// Reads a writer's text back through the old reader, and compares it with what was intended.
import ./legacy { Legacy }
import ./sheets { Document, Link, Notation, Pattern, Sheet }

pub data Mismatch { writer: Text, difference: Text }

// The found link has all of the other's frames, each at the same place in the same pattern.
spec fn covers(found: Link, link: Link, patterns: [Pattern]) -> Bool {
  patterns.get(link.pattern) is some(pattern)
    and found.pattern == link.pattern
    and found.start <= link.start
    and link.end <= found.end
    and (found.phase + link.start - found.start) % pattern.drawings.size
      == link.phase % pattern.drawings.size
}

spec fn has_links(found: Notation, intended: Notation, patterns: [Pattern]) -> Bool {
  every link in intended.links {
    any other in found.links { covers(other, link, patterns) }
  }
}

// The text may name more cycles and tracks, after the intended ones, and link more frames.
pub spec fn is_as_intended(found: Document, intended: Document) -> Bool {
  found.sheet == intended.sheet
    and intended.patterns.is_prefix_of(found.patterns)
    and every at, notation in intended.notations {
      has_links(found.notations[at], notation, intended.patterns)
    }
}

// Returns all that the old reader finds in the text, if that has the intended frames and locks.
pub fn confirm_sheet(writer: Str, text: Str, intended: Sheet) -> Document {
  claim succeeds
    == any Legacy.read(given) returned found { given == text and found.sheet == intended }

  document = Legacy.read(text) catch e {
    fail Mismatch { writer, difference: "line {e.line} is refused: {e.message}" }
  }

  if document.sheet != intended {
    fail Mismatch { writer, difference: first_difference(document.sheet, intended) }
  }

  document
}

pub fn confirm(writer: Str, text: Str, intended: Document) {
  claim succeeds
    == any Legacy.read(given) returned found { given == text and is_as_intended(found, intended) }

  document = confirm_sheet(writer, text, intended.sheet)
  for index, pattern in intended.patterns {
    invariant intended.patterns[..index].is_prefix_of(document.patterns)

    if document.patterns.get(index) != pattern {
      fail Mismatch { writer, difference: "it doesn't keep the {pattern.kind.name} {pattern.name}" }
    }
  }

  for at, notation in intended.notations {
    invariant every done in 0..at {
      has_links(document.notations[done], intended.notations[done], intended.patterns)
    }

    for link in notation.links {
      if is_kept(link, document.notations[at], intended.patterns) { continue }
      frames = "frames {link.start + 1} to {link.end} of {intended.sheet.layers[at].name}"
      fail Mismatch {
        writer,
        difference: "{frames} aren't kept in {intended.patterns[link.pattern].name}",
      }
    }
  }
}

fn is_kept(link: Link, found: Notation, patterns: [Pattern]) -> Bool {
  claim result == any other in found.links { covers(other, link, patterns) }

  size = patterns[link.pattern].drawings.size
  around = found.first_link_in(link.start, link.end) else return false
  around.pattern == link.pattern
    and around.start <= link.start
    and link.end <= around.end
    and (around.phase + link.start - around.start) % size == link.phase % size
}

// The sheets have to differ.
fn first_difference(found: Sheet, intended: Sheet) -> Text {
  if found.length != intended.length {
    return "it has {found.length} frames, not {intended.length}"
  }

  if found.layers.map(layer => layer.name) != intended.layers.map(layer => layer.name) {
    return "it has different layers"
  }

  for index, layer in intended.layers {
    for frame, wanted in layer.drawings {
      shown = found.layers[index].drawings[frame]
      if shown != wanted {
        return "frame {frame + 1} of {layer.name} shows {shown}, not {wanted}"
      }
    }
  }

  "it has different locks"
}
