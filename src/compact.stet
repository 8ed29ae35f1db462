// The new writer. It writes the format that legacy/oldsheet.py reads.
import ./exposures
import ./sheets { Document }

pub fn write(document: Document) -> Text {
  sheet = document.sheet
  var text = "xsheet 1\nframes {sheet.length}\n"
  for lock in sheet.locks { text.add("lock {lock.name} {lock.start + 1} {lock.end}\n") }
  for layer in sheet.layers {
    text.add("layer {layer.name}\n")
    for each in exposures.list(layer.drawings) {
      text.add("  hold {each.drawing} {each.length()}\n")
    }
  }

  text
}
