// Reads a writer's text back through the old reader, and compares it with what was intended.
import ./legacy { Legacy }
import ./sheets { Document, Sheet }

pub data Mismatch { writer: Text, difference: Text }

// The text may name more cycles and tracks, after the intended ones.
pub spec fn is_as_intended(found: Document, intended: Document) -> Bool {
  found.sheet == intended.sheet and intended.patterns.is_prefix_of(found.patterns)
}

pub fn confirm(writer: Str, text: Str, intended: Document) {
  claim succeeds
    == any Legacy.read(given) returned found { given == text and is_as_intended(found, intended) }

  document = Legacy.read(text) catch e {
    fail Mismatch { writer, difference: "line {e.line} is refused: {e.message}" }
  }

  if document.sheet != intended.sheet {
    fail Mismatch { writer, difference: first_difference(document.sheet, intended.sheet) }
  }

  for index, pattern in intended.patterns {
    invariant intended.patterns[..index].is_prefix_of(document.patterns)

    if document.patterns.get(index) != pattern {
      fail Mismatch { writer, difference: "it doesn't keep the {pattern.kind.name} {pattern.name}" }
    }
  }
}

// The sheets have to differ.
fn first_difference(found: Sheet, intended: Sheet) -> Text {
  if found.length != intended.length {
    return "it has {found.length} frames, not {intended.length}"
  }

  if found.layers.map(layer => layer.name) != intended.layers.map(layer => layer.name) {
    return "it has different layers"
  }

  for index, layer in intended.layers {
    for frame, wanted in layer.drawings {
      shown = found.layers[index].drawings[frame]
      if shown != wanted {
        return "frame {frame + 1} of {layer.name} shows {shown}, not {wanted}"
      }
    }
  }

  "it has different locks"
}
