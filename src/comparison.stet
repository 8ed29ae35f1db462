// Reads a writer's text back through the old reader, and compares it with what was intended.
import ./legacy { Legacy }
import ./sheets { Sheet }

pub data Mismatch { writer: Text, difference: Text }

pub fn confirm(writer: Str, text: Str, intended: Sheet) {
  claim if succeeds {
    any Legacy.read(given) returned read { given == text and read.sheet == intended }
  }

  document = Legacy.read(text) catch e {
    fail Mismatch { writer, difference: "line {e.line} is refused: {e.message}" }
  }

  if document.sheet != intended {
    fail Mismatch { writer, difference: first_difference(document.sheet, intended) }
  }
}

// The sheets have to differ.
fn first_difference(found: Sheet, intended: Sheet) -> Text {
  if found.length != intended.length {
    return "it has {found.length} frames, not {intended.length}"
  }

  if found.layers.map(layer => layer.name) != intended.layers.map(layer => layer.name) {
    return "it has different layers"
  }

  for index, layer in intended.layers {
    for frame, wanted in layer.drawings {
      shown = found.layers[index].drawings[frame]
      if shown != wanted {
        return "frame {frame + 1} of {layer.name} shows {shown}, not {wanted}"
      }
    }
  }

  "it has different locks"
}
